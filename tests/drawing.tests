import norepeat { Bits, Fraction, Run, Sampler }
import random { Rng }
import ./common { flip }
import ./helpers { Zeros, draw_all, paths_of }

// Tea is three times as likely as coffee, and only tea comes with a choice of milk.
fn order(edit run: Run, edit rng: Rng) -> Text {
  if run.choose([3, 1], edit rng) == 1 { return "coffee" }
  if run.choose([1, 0, 2], edit rng) == 0 { "black tea" } else { "white tea" }
}

test "each path is drawn once, with its original probability" (seed: Int) {
  var sampler = Sampler.new(), rng = random.new(seed), lines = List<Text>(), sum = Fraction(0)
  while sampler.draw((edit run) => order(edit run, edit rng)) is some(draw) {
    lines.push("{draw.value} {draw.path} {draw.probability}")
    sum = sum.add(draw.probability)
    expect draw.covered == sum and sampler.remaining().add(sum) == Fraction(1)
    expect sampler.is_exhausted() == (lines.size == 3)
  }

  expect lines.sorted() == ["black tea [0, 0] 1/4", "coffee [1] 1/4", "white tea [0, 2] 1/2"]
}

test "a procedure with no choices has one path, and isn't run again" {
  var sampler = Sampler.new(), runs = 0
  draw = sampler.draw(_ => runs += 1) else panic("a new sampler has a path")
  expect draw.path.is_empty() and draw.probability == Fraction(1)
  expect sampler.draw(_ => runs += 1) is none and runs == 1
}

// Counts how often in a row the second option comes up.
fn streak(edit run: Run, edit rng: Rng, weights: [Int], limit: Int) -> Int {
  var length = 0
  while length < limit and run.choose(weights, edit rng) == 1 { length += 1 }
  length
}

test "a path that's too unlikely for a float is still drawn before exhaustion" {
  var sampler = Sampler.new(), rng = random.new(1)
  weights = [Int.max_value(), 1]
  for _ in 0..30 {
    _ = sampler.draw((edit run) => streak(edit run, edit rng, weights, 30))
  }

  expect sampler.remaining().to_float() == 0.0 and not sampler.is_exhausted()
  expect sampler.draw((edit run) => streak(edit run, edit rng, weights, 30))?.value == 30
  expect sampler.is_exhausted()
}

test "bits that are all 0 list the paths in order" {
  var sampler = Sampler.new(), zeros = Zeros {}
  draws = draw_all(edit sampler, (edit run) => for _ in 0..2 { _ = run.choose([1, 9], edit zeros) })
  expect paths_of(draws) == [[0, 0], [0, 1], [1, 0], [1, 1]]
}

test "a copy of a sampler goes on by itself" {
  var sampler = Sampler.new(), zeros = Zeros {}
  _ = sampler.draw((edit run) => run.choose([1, 1, 1], edit zeros))
  earlier = copy sampler
  _ = sampler.draw((edit run) => run.choose([1, 1, 1], edit zeros))
  expect earlier.remaining() == Fraction(2, 3) and sampler.remaining() == Fraction(1, 3)
}

// Words that never repeat, from a sampler of their own.
data FreshWords { sampler: Sampler, rng: Rng }

fn random_word(edit run: Run, edit rng: Rng) -> u64 {
  var word: u64 = 0
  for bit in flip(64, edit run, edit rng) { word = 2 * word + u64(bit) }
  word
}

FreshWords is Bits {
  fn next_bits(edit self) -> u64 {
    draw = @sampler.draw((edit run) => random_word(edit run, edit @rng)) catch _ { none }
    draw?.value else panic("the procedure is sound, and words remain")
  }
}

test "the bits may come from another sampler" {
  var sampler = Sampler.new()
  var words = FreshWords { sampler: Sampler.new(), rng: random.new(1) }
  draws =
    draw_all(edit sampler, (edit run) => for _ in 0..4 { _ = run.choose([1, 2, 4], edit words) })
  expect draws.size == 81 and Set.of(paths_of(draws)).size == 81
}
