import norepeat { Fraction, Mismatch, Offer, Run, Sampler }
import random { Rng }
import ./common { reloaded }
import ./helpers { Broken, Zeros }

// Every run of this sampler's procedure takes option 1, and is then offered [1, 1].
fn after_one_draw(edit rng: Rng) -> Sampler {
  var sampler = Sampler.new()
  _ = sampler.draw((edit run) => run.choose([0, 5], edit rng) + run.choose([1, 1], edit rng))
  sampler
}

const other_weights: List<List<Int>> = [[1, 2], [2, 2], [1], [1, 1, 0], [], [-1, 1]]

test "different weights stop the procedure, and leave the sampler usable" {
  var rng = random.new(1), sampler = after_one_draw(edit rng), went_on = false, message = ""
  offered = each(other_weights)
  _ = sampler.draw((edit run) => {
    _ = run.choose([0, 5], edit rng) + run.choose(offered, edit rng)
    went_on = true
  }) catch problem {
    message = "{problem}"
  }

  expect message == "after [1], the procedure offered the weights {offered}, but earlier [1, 1]"
  expect not went_on and sampler.remaining() == Fraction(1, 2)

  _ = sampler.draw((edit run) => run.choose([0, 5], edit rng) + run.choose([1, 1], edit rng))
  expect sampler.is_exhausted()
}

test "finishing where there was once a choice is reported" {
  var rng = random.new(1), sampler = after_one_draw(edit rng)
  expect sampler.draw((edit run) => run.choose([0, 5], edit rng)) fails :finished_early(Offer {
    after: [1],
    weights: [1, 1],
  })

  expect sampler.remaining() == Fraction(1, 2)
}

test "a procedure can't hide a mismatch by catching it" {
  var rng = random.new(1), sampler = after_one_draw(edit rng)
  then_fails = each(false, true)
  expect sampler.draw((edit run) => {
    _ = run.choose([5, 0], edit rng) catch _ {}
    expect run.choose([0, 5], edit rng) fails :different_weights(_)
    if then_fails { fail Broken {} }
  }) fails :different_weights(Mismatch { after: [], expected: [0, 5], offered: [5, 0] })

  expect sampler.remaining() == Fraction(1, 2)
}

const bad_weights: List<List<Int>> = [[], [0, 0], [3, -1]]

test "weights that give no odds are refused" {
  var rng = random.new(1), sampler = Sampler.new()
  weights = each(bad_weights)
  expect sampler.draw((edit run) => run.choose(weights, edit rng)) fails :bad_weights(_)
  expect sampler.remaining() == Fraction(1)
}

test "a procedure's own failure is passed on, and its path can still be drawn" {
  var rng = random.new(1), sampler = Sampler.new()
  expect sampler.draw((edit run) => if run.choose([1], edit rng) == 0 {
    fail Broken {}
  }) fails Broken {}

  expect sampler.draw((edit run) => run.choose([1], edit rng))?.value == 0
}

fn offer_twice(edit run: Run, edit rng: Rng, first: [Int], second: [Int]) {
  _ = run.choose(first, edit rng)
  _ = run.choose([1], edit rng)
  _ = run.choose(second, edit rng)
}

test "a change in any one weight of a wide choice is stopped, even if the sampler has met it elsewhere" {
  var sampler = Sampler.new(), rng = random.new(1)
  usual = List.filled(130, 1)
  var changed = copy usual
  changed[each(0..130)] = each(0, 2)
  for _ in 0..each(1, 50) {
    _ = sampler.draw((edit run) => offer_twice(edit run, edit rng, usual, changed))
  }

  if each(false, true) { sampler = reloaded(sampler) }

  save = sampler.save("")
  expect sampler.draw(
    (edit run) => offer_twice(edit run, edit rng, changed, changed)
  ) fails :different_weights(Mismatch { after: [], expected: usual, offered: changed })
  expect sampler.save("") == save
}

fn fail_after_option_one(edit run: Run) {
  var zeros = Zeros {}
  if run.choose([1, 2], edit zeros) == 1 { fail Broken {} }
}

test "a path that always fails remains until it's banned" {
  var sampler = Sampler.new()
  first = sampler.draw(fail_after_option_one) else panic("a new sampler has a path")
  expect first.path == [0] and first.probability == Fraction(1, 3)

  for _ in 0..3 { expect sampler.draw(fail_after_option_one) fails Broken {} }
  expect sampler.remaining() == Fraction(2, 3)
  expect sampler.ban([1]) == Fraction(2, 3) and sampler.is_exhausted()
}

test "a wide offer that gives no odds leaves no trace, and one positive weight is enough" {
  var sampler = Sampler.new(), zeros = Zeros {}
  for weights in [List.filled(65, 0), List.filled(64, 1) + [-1]] {
    expect sampler.draw((edit run) => run.choose(weights, edit zeros)) fails :bad_weights(Offer {
      after: [],
      weights,
    })
  }

  expect sampler.save("") == Sampler.new().save("")

  last_only = List.filled(64, 0) + [5]
  expect sampler.draw((edit run) => run.choose(last_only, edit zeros))?.path == [64]
  expect sampler.draw((edit run) => run.choose(last_only, edit zeros)) is none
}
