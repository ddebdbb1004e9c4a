import norepeat { Fraction, Sampler }
import random

test "paths may share more choices than a stack could hold" {
  set_time_limit(120s)
  var sampler = Sampler.new(), rng = random.new(1), ends = List<Int>()
  while sampler.draw((edit run) => {
    for _ in 0..200_000 { _ = run.choose([1], edit rng) }
    run.choose([1, 1, 1], edit rng)
  }) is some(draw) {
    ends.push(draw.value)
  }

  expect ends.sorted() == [0, 1, 2]
}

test "long paths have exact probabilities" {
  var sampler = Sampler.new(), rng = random.new(1), expected = Fraction(20)
  for _ in 0..20 {
    _ = sampler.draw((edit run) => for _ in 0..500 { _ = run.choose([1; 26], edit rng) })
  }

  for _ in 0..500 { expected = expected.mul(Fraction(1, 26)) }
  expect sampler.covered() == expected
}

test "a lopsided procedure takes only as many runs as it has paths" {
  var sampler = Sampler.new(), rng = random.new(1), paths = Set<List<Int>>(), runs = 0
  weights = [1_000_000_007, 1000, 1]
  while sampler.draw((edit run) => for _ in 0..7 { _ = run.choose(weights, edit rng) })
      is some(draw) {
    paths.add(draw.path)
    runs += 1
  }

  expect runs == 2187 and paths.size == 2187
}
