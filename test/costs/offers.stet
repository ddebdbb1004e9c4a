// What it costs to make the same wide offers again and again.
import big { Nat }
import norepeat { Fraction, Sampler }
import random
import ./meter { check, check_memory }
import ./procedures { frequencies, next_draw }

pub fn sentences() {
  var sampler = Sampler.new(), rng = random.new(1), paths = Set<List<Int>>()
  words = frequencies(5000)
  for _ in 0..5000 {
    draw = next_draw(
      edit sampler,
      (edit run) => for _ in 0..20 {
        _ = run.choose(words, edit rng)
        _ = run.choose([9, 1], edit rng)
      },
    )

    paths.add(draw.path)
  }

  check(paths.size == 5000, "5,000 different sentences")
  check_memory("sentences", 1000)
}

fn one_in_factorial(count: u64) -> Fraction {
  var product = Nat.from_u64(1)
  for factor in 1..=count { product = product.mul(Nat.from_u64(factor)) }
  Fraction.from_nats(Nat.from_u64(1), product)
}

pub fn shuffles() {
  var sampler = Sampler.new(), rng = random.new(1)
  (ones, expected) = (List.filled(1000, 1), one_in_factorial(1000))
  for _ in 0..1000 {
    draw = next_draw(
      edit sampler,
      (edit run) => for dealt in 0..1000 { _ = run.choose(ones[dealt..], edit rng) },
    )
    check(draw.probability == expected, "an exact probability")
  }

  check(sampler.covered() == one_in_factorial(999), "an exact share covered")
  check_memory("shuffles", 1000)
}
