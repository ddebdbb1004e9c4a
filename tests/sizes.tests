import norepeat { Fraction, Run, Sampler }
import random { Rng }
import ./common { flip, reloaded }
import ./helpers { deep_run, draw_all, paths_of, values_of }

test "paths may share more choices than a stack could hold" {
  set_time_limit(120s)
  var sampler = Sampler.new(), rng = random.new(1)
  ends = values_of(draw_all(edit sampler, (edit run) => deep_run(edit run, edit rng)))
  expect ends.sorted() == [0, 1, 2]
}

test "long paths have exact probabilities" {
  var sampler = Sampler.new(), rng = random.new(1), expected = Fraction(20)
  for _ in 0..20 {
    _ = sampler.draw((edit run) => for _ in 0..500 { _ = run.choose([1; 26], edit rng) })
  }

  for _ in 0..500 { expected = expected.mul(Fraction(1, 26)) }
  expect sampler.covered() == expected
}

test "a lopsided procedure takes only as many runs as it has paths" {
  var sampler = Sampler.new(), rng = random.new(1)
  weights = [1_000_000_007, 1000, 1]
  draws = draw_all(edit sampler, (edit run) => for _ in 0..7 { _ = run.choose(weights, edit rng) })
  expect draws.size == 2187 and Set.of(paths_of(draws)).size == 2187
}

// Returns the first of 102 choices.
fn long_run(edit run: Run, edit rng: Rng) -> Int {
  first = run.choose([1, 2, 3, 8], edit rng)
  _ = run.choose([1, 1], edit rng)
  for _ in 0..100 { _ = run.choose([1, 1, 1], edit rng) }
  first
}

test "the odds are kept after a long path, when a fork's tickets need three words" {
  var sampler = Sampler.new(), rng = random.new(1), counts = [0; 4]
  _ = sampler.ban_by_replay([3, 0], (edit run) => long_run(edit run, edit rng))
  for _ in 0..4000 {
    draw = sampler.draw((edit run) => long_run(edit run, edit rng)) else panic("paths remain")
    counts[draw.value] += 1
  }

  // The ban leaves odds of 1:2:3:4. No count's standard deviation is above 31.
  for option, count in counts { expect (count - 400 * (option + 1)).abs() < 120 }
}

test "a long prefix that ends at a weight of 0 needs no large numbers" {
  var sampler = Sampler.new(), rng = random.new(1)
  lost = sampler.ban_by_replay(List.filled(5001, 1), (edit run) => {
    for _ in 0..5000 { _ = run.choose([1, 2], edit rng) }
    run.choose([1, 0], edit rng)
  })

  expect lost.is_zero() and sampler.remaining() == Fraction(1)
  expect sampler.remaining().denominator().to_u64() is not none
}

test "every option of a wide choice is returned once, as its path records it" {
  var sampler = Sampler.new(), rng = random.new(1)
  weights = List.filled_by(300, option => option + 1)
  draws = draw_all(edit sampler, (edit run) => run.choose(weights, edit rng))
  for draw in draws {
    expect draw.path == [draw.value] and draw.probability == Fraction(draw.value + 1, 45_150)
  }

  expect values_of(draws).sorted() == List.filled_by(300, option => option)
}

test "a long ban is lifted without large numbers at each of its choices" {
  set_time_limit(120s)
  var sampler = Sampler.new(), rng = random.new(1)
  prefix = List.filled(50_000, 1)
  lost = sampler.ban_by_replay(prefix, (edit run) => flip(50_000, edit run, edit rng))
  expect sampler.lift(prefix) == lost and sampler.remaining() == Fraction(1)
  expect sampler.save("").size < 1_000_000
}

test "bans may be deeper than a stack could hold" {
  set_time_limit(120s)
  var sampler = Sampler.new(), rng = random.new(1)
  shared = List.filled(200_000, 0)
  _ = sampler.ban_by_replay(shared + [0], (edit run) => deep_run(edit run, edit rng))
  expect sampler.ban(shared + [1]) == Fraction(1, 3) and sampler.ban(shared + [2]) == Fraction(1, 3)
  expect sampler.lift(shared + [1]) == Fraction(1, 3) and sampler.ban(shared) == Fraction(1, 3)

  sampler = reloaded(sampler)
  expect sampler.lift([]) == Fraction(1) and sampler.banned().is_zero()
}
