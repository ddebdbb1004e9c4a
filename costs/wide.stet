// What a wide choice costs.
import big { Nat }
import norepeat { Fraction, Sampler }
import random
import ./meter { check, check_memory, check_time, time_of, time_to_read }
import ./procedures { frequencies, next_draw, packet, reloaded }

pub fn long_packets() {
  var sampler = Sampler.new(), rng = random.new(1), paths = Set<List<Int>>(), sum = Fraction(0)
  for _ in 0..2 {
    taken = time_of(
      () => for _ in 0..10 {
        draw = next_draw(edit sampler, (edit run) => packet(65_536, edit run, edit rng))
        one_in = Nat.from_u64(65_536).shl(8 * draw.path[0])
        check(
          draw.probability == Fraction.from_nats(Nat.from_u64(1), one_in),
          "an exact probability",
        )
        sum = sum.add(draw.probability)
        paths.add(draw.path)
        check_memory("{paths.size} packets", 200)
      }
    )

    check_time("ten packets", taken, 5s)
    check(sampler.covered() == sum, "an exact share covered")
    sampler = reloaded(sampler)
  }

  check(paths.size == 20, "twenty different packets")
}

pub fn equal_words() { pick_each_once(List.filled(100_000, 1)) }
pub fn common_words() { pick_each_once(frequencies(100_000)) }

fn pick_each_once(weights: [Int]) {
  var sampler = Sampler.new(), rng = random.new(1), picked = Set<Int>(), left = weights.sum()
  total = left
  taken = time_of(
    () => for count in 0..weights.size {
      if count == weights.size / 2 { check_a_change_is_stopped(edit sampler, weights) }
      check(not sampler.is_exhausted() and sampler.remaining() == Fraction(left, total), "the rest")
      draw = next_draw(edit sampler, (edit run) => _ = run.choose(weights, edit rng))
      check(draw.probability == Fraction(weights[draw.path[0]], total), "an exact probability")
      left -= weights[draw.path[0]]
      picked.add(draw.path[0])
    }
  )

  check(picked.size == weights.size and sampler.is_exhausted(), "each word once")
  check_time("every word", taken, time_to_read(weights, weights.size) * 5)
}

fn check_a_change_is_stopped(edit sampler: Sampler, weights: [Int]) {
  var changed = copy weights, rng = random.new(1)
  changed[changed.size - 1] += 1
  save = sampler.save("")
  _ = sampler.draw((edit run) => run.choose(changed, edit rng)) catch :different_weights(_) {
    return check(sampler.save("") == save, "no trace of a changed procedure")
  }

  check(false, "a stop for different weights")
}
