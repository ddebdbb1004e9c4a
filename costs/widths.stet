// One wide choice should cost about as much as two narrow ones with the same odds, apart from the
// time to read its weights. This tries that on random procedures and histories.
import norepeat { Run, Sampler }
import random { Rng }
import ./meter { check_memory, check_time, peak_megabytes, time_of, time_to_read }
import ./procedures { reloaded }

// Some coin flips, a choice among `side` times `side` options, and then up to `tail` bytes.
data Shape { flips: Size, side: Size, tail: Size, actions: Size, seed: Int }

fn Shape.random(edit rng: Rng) -> Shape {
  (tail, actions) = [(0, 10_000), (3, 5000), (100, 1000), (5000, 30)][rng.below(4)]
  Shape { flips: rng.below(3), side: rng.between(20, 200), tail, actions, seed: rng.below(1000) }
}

// The choice is made in this many parts, each with these weights.
data Way { parts: Size, weights: List<Int> }

fn Shape.way(self, parts: Size) -> Way {
  Way { parts, weights: List.filled(@side.pow(2 / parts), 1) }
}

fn Shape.play(self, way: Way, edit run: Run, edit rng: Rng) {
  for _ in 0..@flips { _ = run.choose([1, 1], edit rng) }
  var option = 0
  for _ in 0..way.parts { option = option * @side + run.choose(way.weights, edit rng) }
  for _ in 0..option % (@tail + 1) { _ = run.choose([1; 256], edit rng) }
}

fn Shape.random_prefix(self, way: Way, edit rng: Rng) -> List<Int> {
  List.filled_by(@flips, _ => rng.below(2))
    + List.filled_by(way.parts, _ => rng.below(way.weights.size))
}

fn Shape.run_history(self, way: Way) {
  var sampler = Sampler.new(), rng = random.new(@seed), bans = List<List<Int>>()
  for count in 0..@actions {
    if count == @actions / 2 { sampler = reloaded(sampler) }
    match rng.below(8) {
      0 | 1 => {
        prefix = @random_prefix(way, edit rng)
        _ = sampler.ban_by_replay(prefix, (edit run) => @play(way, edit run, edit rng))
        bans.push(prefix)
      }
      2 => _ = sampler.lift(bans.pop() else [])
      else => _ = sampler.draw((edit run) => @play(way, edit run, edit rng))
    }
  }

  _ = sampler.lift([])
}

pub fn any_width() {
  var rng = random.new(1)
  shapes = List.filled_by(16, _ => Shape.random(edit rng))
  narrow_times = shapes.map(shape => time_of(() => shape.run_history(shape.way(2))))
  narrow_memory = peak_megabytes()
  for at, shape in shapes {
    wide = shape.way(1)
    limit = narrow_times[at] * 3 + time_to_read(wide.weights, shape.actions) * 5 + 50ms
    check_time("{shape}", time_of(() => shape.run_history(wide)), limit)
    check_memory("{shape}", 2 * narrow_memory)
  }
}
