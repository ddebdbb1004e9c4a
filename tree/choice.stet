// A run as its procedure sees it. The laws are written in these terms, which use nothing from the
// tree.
import ../numbers/ratio { Ratio, over }

// The weights that the procedure offered, and the option that it got.
pub data Choice { weights: List<Int>, option: Int }

pub spec fn Choice.share(self) -> Ratio { over(@weights.get(@option) else 0, @weights.sum()) }

pub spec fn options_of(choices: [Choice]) -> [Int] { choices.map(choice => choice.option) }
pub spec fn offers_of(choices: [Choice]) -> [List<Int>] { choices.map(choice => choice.weights) }

// A run's original probability, which is the product of its choices' shares.
pub spec fn probability_of(choices: [Choice]) -> Ratio {
  first = choices.first() else return over(1, 1)
  first.share().times(probability_of(choices[1..]))
}

// Whether some procedure could make these choices.
pub spec fn is_possible(run: [Choice]) -> Bool {
  first = run.first() else return true
  first.share().top > 0
    and (every weight in first.weights { weight >= 0 })
    and is_possible(run[1..])
}

// Whether `run` makes the same offers as `other` until it takes a different option. So it's false
// if either starts with the other, or if they have different weights after the same choices.
pub spec fn branches_off(run: [Choice], other: [Choice]) -> Bool {
  if run.is_empty() or other.is_empty() { return false }
  run[0].weights == other[0].weights
    and (run[0].option != other[0].option or branches_off(run[1..], other[1..]))
}

// Whether two runs offer the same weights wherever they've taken the same options so far.
pub spec fn agree(run: [Choice], other: [Choice]) -> Bool {
  every at in 0..min(run.size, other.size) {
    if options_of(run)[..at] == options_of(other)[..at] { run[at].weights == other[at].weights }
  }
}

// This says what `branches_off` means without its recursion, so that a slip in either shows.
pub proof fn branching_off_is_agreeing(run: [Choice], other: [Choice]) {
  spec (path, other_path) = (options_of(run), options_of(other))
  claim branches_off(run, other)
    == (agree(run, other)
      and not path.is_prefix_of(other_path)
      and not other_path.is_prefix_of(path))

  if run.size > 0 and other.size > 0 { branching_off_is_agreeing(run[1..], other[1..]) }
}

pub proof fn a_prefix_has_a_first_option(prefix: [Int]) {
  require prefix.size > 0
  claim every run: List<Choice> {
    prefix.is_prefix_of(options_of(run))
      == (run.size > 0
        and run[0].option == prefix[0]
        and prefix[1..].is_prefix_of(options_of(run[1..])))
  }
}
