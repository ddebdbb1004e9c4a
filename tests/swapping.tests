// A procedure that uses two samplers has two Runs, and nothing keeps it from swapping them.
import norepeat { Fraction, Run, Sampler }
import ./helpers { Zeros }

fn flip_two(edit run: Run) {
  var zeros = Zeros {}
  for _ in 0..2 { _ = run.choose([1, 1], edit zeros) }
}

// Trades `run` for the Run of a draw from `other`.
fn trade(edit run: Run, take other: Sampler) {
  _ = other.draw((edit theirs) => swap(edit run, edit theirs)) catch _ {}
}

// Trades it for the Run of a replay.
fn trade_for_replay(edit run: Run, take other: Sampler, prefix: [Int]) {
  _ = other.ban_by_replay(prefix, (edit theirs) => swap(edit run, edit theirs)) catch _ {}
}

test "another sampler's Run can't bring back a path that was drawn or banned" {
  var sampler = Sampler.new()
  if each(false, true) {
    _ = sampler.draw(flip_two)
  } else {
    _ = sampler.ban_by_replay([0, 0], flip_two)
  }

  expect sampler.draw((edit run) => {
    trade(edit run, Sampler.new())
    flip_two(edit run)
  }) fails _

  expect sampler.remaining() == Fraction(3, 4) and sampler.draw(flip_two)?.path == [0, 1]
}

test "another sampler's Run doesn't bring that sampler's bans with it" {
  var sampler = Sampler.new(), other = Sampler.new()
  _ = other.ban_by_replay([1], flip_two)
  if each(false, true) {
    _ = sampler.draw((edit run) => {
      trade(edit run, other)
      flip_two(edit run)
    })
  } else {
    _ = sampler.ban_by_replay([0, 0], (edit run) => {
      trade_for_replay(edit run, other, [0, 0])
      flip_two(edit run)
    })
  }

  expect sampler.remaining() == Fraction(3, 4)
}

const other_prefixes: List<List<Int>> = [[1], [1, 1], [0], [0, 0, 0]]

test "a replay of some other prefix bans nothing" {
  var sampler = Sampler.new()
  other_prefix = each(other_prefixes)
  expect sampler.ban_by_replay([0, 0], (edit run) => {
    trade_for_replay(edit run, Sampler.new(), other_prefix)
    flip_two(edit run)
  }) fails _

  expect sampler.remaining() == Fraction(1)
}
