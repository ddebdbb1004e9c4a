import ../numbers/helpers { Script }
import ../numbers/weights { Weights }
import ./node { Fork }
import ./trail { Step }

pub fn step(values: [Int], option: Int) -> Step {
  weights = Weights.of(values) else panic("the weights aren't valid")
  if not weights.allows(option) { panic("the option has no weight") }
  Step(Frozen.of(weights), option)
}

// Counts the tickets that each option holds, by picking with every one.
pub fn tickets_of(fork: Fork) -> List<Int> {
  var counts = List.filled(fork.weights.values.size, 0)
  total = fork.odds.total.to_u64() else panic("there are few")
  for ticket in 0..total {
    var script = Script { words: [ticket] }
    counts[fork.pick(edit script)] += 1
  }

  counts
}
