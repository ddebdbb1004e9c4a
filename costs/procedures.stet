import norepeat { Draw, Problem, Run, Sampler }
import random { Rng }
import ../tests/common { frequencies }

// Picks a length below `limit`, and then that many bytes.
pub fn packet(limit: Size, edit run: Run, edit rng: Rng) {
  length = run.choose(List.filled(limit, 1), edit rng)
  for _ in 0..length { _ = run.choose([1; 256], edit rng) }
}

pub fn next_draw(edit sampler: Sampler, procedure: fn(edit Run) fails Problem) -> Draw<()> {
  sampler.draw(procedure) else panic("a path remains")
}

// Puts some items in order, with the more frequent ones likelier to come first.
pub fn ranking(items: Size, edit run: Run, edit rng: Rng) {
  var left = frequencies(items)
  while left.size > 0 { _ = left.remove(run.choose(left, edit rng)) }
}
