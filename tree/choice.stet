// A run as its procedure sees it. The laws are written in these terms, which use nothing from the
// tree.
import ../numbers/ratio { Ratio, over }

// The weights that the procedure offered, and the option that it got.
pub data Choice { weights: List<Int>, option: Int }

pub spec fn Choice.share(self) -> Ratio { over(@weights.get(@option) else 0, @weights.sum()) }

pub spec fn options_of(choices: [Choice]) -> [Int] { choices.map(choice => choice.option) }

// A run's original probability, which is the product of its choices' shares.
pub spec fn probability_of(choices: [Choice]) -> Ratio {
  first = choices.first() else return over(1, 1)
  first.share().times(probability_of(choices[1..]))
}
