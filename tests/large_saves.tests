import norepeat { Fraction, Problem, Run, Sampler }
import random { Rng }
import ./common { frequencies, reloaded }
import ./helpers { deep_run, offer_each, shares_of }

// Draws every path, and saves and loads after each `period` draws.
fn all_paths(period: Int?, procedure: fn(edit Run, edit Rng) fails Problem) -> List<List<Int>> {
  var sampler = Sampler.new(), rng = random.new(3), paths = List<List<Int>>()
  while sampler.draw((edit run) => procedure(edit run, edit rng)) is some(draw) {
    paths.push(draw.path)
    if period is some(count) and paths.size % count == 0 { sampler = reloaded(sampler) }
  }

  paths
}

fn twelve_choices(edit run: Run, edit rng: Rng) {
  for _ in 0..12 { _ = run.choose([9, 1], edit rng) }
}

fn until_first_zero(edit run: Run, edit rng: Rng) {
  for _ in 0..12 {
    if run.choose([2, 3], edit rng) == 0 { return }
  }
}

test "a load after every 100 draws gives the same 4,096 paths in the same order" {
  paths = all_paths(100, twelve_choices)
  expect paths.size == 4096 and Set.of(paths).size == 4096
  expect paths == all_paths(none, twelve_choices)
}

test "a load after every draw gives the same paths of different lengths" {
  paths = all_paths(1, until_first_zero)
  expect paths.size == 13 and Set.of(paths).size == 13
  expect paths == all_paths(none, until_first_zero)
}

fn expect_to_fit(offers: [List<Int>], draws: Int, max_bytes: Int) {
  var sampler = Sampler.new(), rng = random.new(1)
  for _ in 0..draws {
    _ = sampler.draw((edit run) => offer_each(offers, edit run, edit rng))
  }

  save = sampler.save("large")
  loaded = Sampler.load(save, "large")
  expect save.size <= max_bytes
  expect shares_of(loaded) == shares_of(sampler) and loaded.save("large") == save
}

test "20,000 shuffles fit in 5 MB" {
  set_time_limit(120s)
  expect_to_fit(List.filled_by(52, dealt => List.filled(52 - dealt, 1)), 20_000, 5_000_000)
}

test "5,000 phrases fit in 1 MB" {
  set_time_limit(120s)
  words = frequencies(5000)
  expect_to_fit([words, words, words], 5000, 1_000_000)
}

fn last_of_many(edit sampler: Sampler, edit rng: Rng) -> Int {
  sampler.draw((edit run) => deep_run(edit run, edit rng))?.value else panic("a path remains")
}

test "no path is too long to save, whether one run took it or two" {
  set_time_limit(120s)
  var sampler = Sampler.new(), rng = random.new(1)
  first = last_of_many(edit sampler, edit rng)
  expect reloaded(sampler).remaining() == Fraction(2, 3)

  second = last_of_many(edit sampler, edit rng)
  sampler = reloaded(sampler)
  expect sampler.remaining() == Fraction(1, 3)
  expect [first, second, last_of_many(edit sampler, edit rng)].sorted() == [0, 1, 2]
  expect sampler.is_exhausted()
}
