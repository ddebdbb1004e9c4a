// What a wide choice costs.
import big { Nat }
import norepeat { Fraction, Run, Sampler }
import random { Rng }
import ../tests/common { flip, frequencies, reloaded }
import ./meter { check, check_memory, check_time, peak_megabytes, time_of, time_to_read }
import ./procedures { next_draw, packet }

pub fn long_packets() {
  var sampler = Sampler.new(), rng = random.new(1), paths = Set<List<Int>>(), sum = Fraction(0)
  for _ in 0..2 {
    taken = time_of(
      () => for _ in 0..10 {
        draw = next_draw(edit sampler, (edit run) => packet(65_536, edit run, edit rng))
        one_in = Nat.from_u64(65_536).shl(8 * draw.path[0])
        check(
          draw.probability == Fraction.from_nats(Nat.from_u64(1), one_in),
          "an exact probability",
        )
        sum = sum.add(draw.probability)
        paths.add(draw.path)
        check_memory("{paths.size} packets", 200)
      }
    )

    check_time("ten packets", taken, 5s)
    check(sampler.covered() == sum, "an exact share covered")
    sampler = reloaded(sampler)
  }

  check(paths.size == 20, "twenty different packets")
}

pub fn equal_words() { pick_each_once(List.filled(100_000, 1)) }
pub fn common_words() { pick_each_once(frequencies(100_000)) }

fn pick_each_once(weights: [Int]) {
  var sampler = Sampler.new(), rng = random.new(1), picked = Set<Int>(), left = weights.sum()
  total = left
  taken = time_of(
    () => for count in 0..weights.size {
      if count == weights.size / 2 { check_a_change_is_stopped(edit sampler, weights) }
      check(not sampler.is_exhausted() and sampler.remaining() == Fraction(left, total), "the rest")
      draw = next_draw(edit sampler, (edit run) => _ = run.choose(weights, edit rng))
      check(draw.probability == Fraction(weights[draw.path[0]], total), "an exact probability")
      left -= weights[draw.path[0]]
      picked.add(draw.path[0])
    }
  )

  check(picked.size == weights.size and sampler.is_exhausted(), "each word once")
  check_time("every word", taken, time_to_read(weights, weights.size) * 5)
}

fn check_a_change_is_stopped(edit sampler: Sampler, weights: [Int]) {
  var changed = copy weights, rng = random.new(1)
  changed[changed.size - 1] += 1
  save = sampler.save("")
  _ = sampler.draw((edit run) => run.choose(changed, edit rng)) catch :different_weights(_) {
    return check(sampler.save("") == save, "no trace of a changed procedure")
  }

  check(false, "a stop for different weights")
}

// Some coin flips, a choice among `side` times `side` options, and then up to `tail` bytes.
data Grid { flips: Size, side: Size, tail: Size, actions: Size, seed: Int }

fn Grid.random(edit rng: Rng) -> Grid {
  (tail, actions) = [(0, 10_000), (3, 5000), (100, 1000), (5000, 30)][rng.below(4)]
  Grid { flips: rng.below(3), side: rng.between(20, 200), tail, actions, seed: rng.below(1000) }
}

// The choice is made in this many parts, each with these weights.
data Way { parts: Size, weights: List<Int> }

fn Grid.way(self, parts: Size) -> Way {
  Way { parts, weights: List.filled(@side.pow(2 / parts), 1) }
}

fn Grid.play(self, way: Way, edit run: Run, edit rng: Rng) {
  _ = flip(@flips, edit run, edit rng)
  var option = 0
  for _ in 0..way.parts { option = option * @side + run.choose(way.weights, edit rng) }
  for _ in 0..option % (@tail + 1) { _ = run.choose([1; 256], edit rng) }
}

fn Grid.random_prefix(self, way: Way, edit rng: Rng) -> List<Int> {
  List.filled_by(@flips, _ => rng.below(2))
    + List.filled_by(way.parts, _ => rng.below(way.weights.size))
}

fn Grid.run_history(self, way: Way) {
  var sampler = Sampler.new(), rng = random.new(@seed), bans = List<List<Int>>()
  for count in 0..@actions {
    if count == @actions / 2 { sampler = reloaded(sampler) }
    match rng.below(8) {
      0 | 1 => {
        prefix = @random_prefix(way, edit rng)
        _ = sampler.ban_by_replay(prefix, (edit run) => @play(way, edit run, edit rng))
        bans.push(prefix)
      }
      2 => _ = sampler.lift(bans.pop() else [])
      else => _ = sampler.draw((edit run) => @play(way, edit run, edit rng))
    }
  }

  _ = sampler.lift([])
}

// One wide choice should cost about as much as two narrow ones with the same odds, apart from the
// time to read its weights. This tries that on random procedures and histories.
pub fn any_width() {
  var rng = random.new(1)
  grids = List.filled_by(16, _ => Grid.random(edit rng))
  narrow_times = grids.map(grid => time_of(() => grid.run_history(grid.way(2))))
  narrow_memory = peak_megabytes()
  for at, grid in grids {
    wide = grid.way(1)
    limit = narrow_times[at] * 3 + time_to_read(wide.weights, grid.actions) * 5 + 50ms
    check_time("{grid}", time_of(() => grid.run_history(wide)), limit)
    check_memory("{grid}", 2 * narrow_memory)
  }
}
