// A procedure that uses two samplers has two Runs, and nothing keeps it from swapping them.
import norepeat { Fraction, Run, Sampler }
import ./helpers { Zeros, draw_all, flip_in_order }

fn flip_two(edit run: Run) { flip_in_order(2, edit run) }

// Trades `run` for the Run of a draw from `other`.
fn trade(edit run: Run, take other: Sampler) {
  _ = other.draw((edit theirs) => swap(edit run, edit theirs)) catch _ {}
}

// Trades it for the Run of a replay.
fn trade_for_replay(edit run: Run, take other: Sampler, prefix: [Int]) {
  _ = other.ban_by_replay(prefix, (edit theirs) => swap(edit run, edit theirs)) catch _ {}
}

test "another sampler's Run can't bring back a path that was drawn or banned" {
  var sampler = Sampler.new()
  if each(false, true) {
    _ = sampler.draw(flip_two)
  } else {
    _ = sampler.ban_by_replay([0, 0], flip_two)
  }

  expect sampler.draw((edit run) => {
    trade(edit run, Sampler.new())
    flip_two(edit run)
  }) fails :swapped_run

  expect sampler.remaining() == Fraction(3, 4) and sampler.draw(flip_two)?.path == [0, 1]
}

test "another sampler's Run doesn't bring that sampler's bans with it" {
  var sampler = Sampler.new(), other = Sampler.new()
  _ = other.ban_by_replay([1], flip_two)
  if each(false, true) {
    _ = sampler.draw((edit run) => {
      trade(edit run, other)
      flip_two(edit run)
    })
  } else {
    _ = sampler.ban_by_replay([0, 0], (edit run) => {
      trade_for_replay(edit run, other, [0, 0])
      flip_two(edit run)
    })
  }

  expect sampler.remaining() == Fraction(3, 4)
}

const other_prefixes: List<List<Int>> = [[1], [1, 1], [0], [0, 0, 0]]

test "a replay of some other prefix bans nothing" {
  var sampler = Sampler.new()
  other_prefix = each(other_prefixes)
  expect sampler.ban_by_replay([0, 0], (edit run) => {
    trade_for_replay(edit run, Sampler.new(), other_prefix)
    flip_two(edit run)
  }) fails :swapped_run

  expect sampler.remaining() == Fraction(1)
}

test "another sampler's Run has to agree with this one's weights" {
  var sampler = Sampler.new(), zeros = Zeros {}
  _ = sampler.draw(flip_two)
  expect sampler.draw((edit run) => trade(edit run, Sampler.new())) fails :swapped_run
  expect sampler.draw((edit run) => {
    trade(edit run, Sampler.new())
    run.choose([0, 1], edit zeros)
  }) fails :different_weights(_)

  expect sampler.remaining() == Fraction(3, 4)
}

test "a weight of 0 in another sampler's replay can't stand in for a ban" {
  var sampler = Sampler.new(), zeros = Zeros {}
  _ = sampler.draw(flip_two)
  expect sampler.ban_by_replay([1, 0], (edit run) => {
    trade_for_replay(edit run, Sampler.new(), [1, 0])
    run.choose([1, 0], edit zeros)
  }) fails :different_weights(_)
}

test "a draw's Run can't stand in for a replay's" {
  var sampler = Sampler.new()
  expect sampler.ban_by_replay([0, 0], (edit run) => {
    trade(edit run, Sampler.new())
    flip_two(edit run)
  }) fails :swapped_run

  expect sampler.remaining() == Fraction(1)
}

test "a procedure may use a second sampler, and choose on both Runs" {
  var outer = Sampler.new(), inner = Sampler.new()
  draws = draw_all(edit outer, (edit run) => inner.draw((edit theirs) => {
    flip_two(edit run)
    flip_two(edit theirs)
  }))

  for draw in draws { expect draw.value?.path == draw.path }
  expect draws.size == 4 and inner.is_exhausted()
}
