// What it costs to make the same wide offers again and again.
import big { Nat }
import norepeat { Fraction, Run, Sampler }
import random { Rng }
import ../tests/common { frequencies, reloaded }
import ./meter { check, check_memory }
import ./procedures { next_draw }

pub fn sentences() {
  var sampler = Sampler.new(), rng = random.new(1), paths = Set<List<Int>>()
  words = frequencies(5000)
  for _ in 0..5000 {
    draw = next_draw(
      edit sampler,
      (edit run) => for _ in 0..20 {
        _ = run.choose(words, edit rng)
        _ = run.choose([9, 1], edit rng)
      },
    )

    paths.add(draw.path)
  }

  check(paths.size == 5000, "5,000 different sentences")
  check_memory("sentences", 1000)
}

fn one_in_factorial(count: u64) -> Fraction {
  var product = Nat.from_u64(1)
  for factor in 1..=count { product = product.mul(Nat.from_u64(factor)) }
  Fraction.from_nats(Nat.from_u64(1), product)
}

pub fn shuffles() {
  var sampler = Sampler.new(), rng = random.new(1)
  (ones, expected) = (List.filled(1000, 1), one_in_factorial(1000))
  for _ in 0..1000 {
    draw = next_draw(
      edit sampler,
      (edit run) => for dealt in 0..1000 { _ = run.choose(ones[dealt..], edit rng) },
    )
    check(draw.probability == expected, "an exact probability")
  }

  check(sampler.covered() == one_in_factorial(999), "an exact share covered")
  check_memory("shuffles", 1000)
}

// A procedure of ten choices, each from one of `kinds` offers. Which one depends on the choice
// before, as in a Markov chain. The offers differ in only one weight, and each starts with a 0.
data Chain { kinds: Size, width: Size }

fn Chain.play(self, edit run: Run, edit rng: Rng) {
  var weights = List.filled(@width, 1), option = 0
  weights[0] = 0
  for _ in 0..10 {
    at = 1 + option % @kinds
    weights[at] = 2
    option = run.choose(weights, edit rng)
    weights[at] = 1
  }
}

// A sampler should hold each wide offer about once, in whatever order and by whatever call it meets
// them. Here the offers come to 10 MB at most, and a copy for each choice would be 100 MB at least.
pub fn any_order() {
  var rng = random.new(1)
  for _ in 0..12 {
    chain = Chain { kinds: [1, 2, 30, 300][rng.below(4)], width: rng.between(2000, 4000) }
    var sampler = Sampler.new()
    for count in 0..3000 {
      if count == 1500 { sampler = reloaded(sampler) }
      prefix = List.filled_by(rng.below(9), _ => rng.between(1, chain.width - 1))
      match rng.below(3) {
        0 => _ = sampler.draw((edit run) => chain.play(edit run, edit rng))
        else => _ = sampler.ban_by_replay(
          prefix + [rng.below(2)],
          (edit run) => chain.play(edit run, edit rng),
        )
      }
    }

    check_memory("{chain}", 100)
  }
}

// But it shouldn't hold on to those of paths that are used up. Here they come to 800 MB.
pub fn spent_offers() {
  var sampler = Sampler.new(), rng = random.new(1), weights = List.filled(10_000, 0)
  for _ in 0..10_000 {
    _ = next_draw(edit sampler, (edit run) => {
      weights[0] = 1 + 100 * run.choose([1; 100], edit rng) + run.choose([1; 100], edit rng)
      _ = run.choose(weights, edit rng)
    })
  }

  check(sampler.is_exhausted(), "every path")
  check_memory("spent offers", 50)
}
