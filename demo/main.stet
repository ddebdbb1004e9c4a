// Makes arithmetic expressions to test a calculator with. An ordinary generator with these weights
// would spend half of its runs on "1".
import norepeat { Fraction, Run, Sampler }
import random { Rng }

const numbers = ["1", "2", "0"]
const operators = ["+", "*", "/"]

fn expression(edit run: Run, edit rng: Rng, depth: Size) -> Text {
  if depth == 0 or run.choose([3, 1], edit rng) == 0 {
    return numbers[run.choose([6, 2, 1], edit rng)]
  }

  operator = operators[run.choose([3, 2, 1], edit rng)]

  // allow(may-not-terminate): the depth counts down to 0.
  left = expression(edit run, edit rng, depth - 1)
  right = expression(edit run, edit rng, depth - 1)
  "({left} {operator} {right})"
}

fn percent(share: Fraction) -> Text { "{(100.0 * share.to_float()).to_fixed(1)}%" }

fn main() {
  var sampler = Sampler.new(), rng = random.new(2027)

  // Option 1 of the first choice is an operation, and option 2 of the next is a division.
  banned = sampler.ban_by_replay([1, 2], (edit run) => expression(edit run, edit rng, 2))
  Console.print("Banned a division at the top, which had probability {banned}.")

  var count = 0
  while sampler.draw((edit run) => expression(edit run, edit rng, 2)) is some(draw) {
    count += 1
    if count <= 8 or sampler.is_exhausted() {
      probability = "{draw.probability}".pad_end(12)
      Console.print("{draw.value.pad_end(20)} {probability} {percent(draw.covered)} covered")
    } else if count == 9 {
      Console.print("...")
    }
  }

  Console.print("Drew all {count} other expressions, which add up to {sampler.drawn()}.")
}
