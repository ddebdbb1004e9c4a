import norepeat { Fraction, Run, Sampler }
import ./common { reloaded }
import ./helpers { Broken, Zeros, after_bans, draw_all, flip_in_order, paths_of }

fn flip_three(edit run: Run) { flip_in_order(3, edit run) }

fn after_first_path() -> Sampler {
  var sampler = Sampler.new()
  _ = sampler.draw(flip_three)
  sampler
}

test "a ban takes only what hadn't been drawn or banned" {
  var sampler = after_first_path()
  expect sampler.ban([0, 1]) == Fraction(1, 4)
  expect sampler.ban([0]) == Fraction(1, 8)
  expect sampler.ban([0]).is_zero() and sampler.ban([0, 1, 1]).is_zero()
  expect sampler.drawn() == Fraction(1, 8) and sampler.banned() == Fraction(3, 8)
  expect paths_of(draw_all(edit sampler, flip_three))
    == [[1, 0, 0], [1, 0, 1], [1, 1, 0], [1, 1, 1]]
}

test "banning the empty prefix exhausts the sampler" {
  var sampler = if each(false, true) { after_first_path() } else { Sampler.new() }
  remaining = sampler.remaining()
  expect sampler.ban([]) == remaining
  expect sampler.is_exhausted() and sampler.draw(flip_three) is none
}

test "a ban that can't be worked out changes nothing" {
  var sampler = after_first_path()
  expect sampler.ban([0, 2, 0]) fails :no_such_choice([0, 2])
  expect sampler.ban([-1]) fails :no_such_choice([-1])
  expect sampler.ban([1, 0]) fails :unexplored([1])
  expect sampler.remaining() == Fraction(7, 8) and sampler.banned().is_zero()
}

test "banning what's already banned leaves no trace" {
  var sampler = after_bans([[0, 2]])
  if each(false, true) { _ = sampler.ban([0]) }
  save = sampler.save("")
  expect sampler.ban([0, 2]).is_zero() and sampler.ban([0, 2, 5]).is_zero()
  expect sampler.save("") == save
}

test "a loaded sampler tells a repeated ban from a new one, and from one that it has to refuse" {
  var sampler = reloaded(after_bans([[0, 2]]))
  expect sampler.ban([0, 2]).is_zero() and sampler.ban([0, 2, 5]).is_zero()
  expect sampler.ban([0, 3]) fails :no_such_choice([0, 3])
  expect sampler.ban([1, 0]) fails :unexplored([1])
  expect sampler.ban([0, 1]) == Fraction(1, 4) and sampler.ban([0, 0]) == Fraction(3, 8)

  sampler = reloaded(sampler)
  expect sampler.ban([0]).is_zero() and sampler.lift([0, 2]).is_zero()
  expect sampler.lift([0]) == Fraction(3, 4)
}

test "a replay bans a prefix that no run has reached" {
  var sampler = Sampler.new()
  expect sampler.ban_by_replay([1, 0], flip_three) == Fraction(1, 4)
  expect sampler.ban_by_replay([1, 1, 0], flip_three) == Fraction(1, 8)
  expect sampler.ban_by_replay([0], flip_three) == Fraction(1, 2)
  expect sampler.drawn().is_zero() and paths_of(draw_all(edit sampler, flip_three)) == [[1, 1, 1]]
}

test "a replay never enters what's banned, and only happens if it's needed" {
  var sampler = Sampler.new(), zeros = Zeros {}, taken = List<Int>()
  for last in 0..3 {
    _ = sampler.ban_by_replay([2, last], (edit run) => {
      for _ in 0..3 { taken.push(run.choose([1, 1, 1], edit zeros)) }
    })
  }

  expect taken == [2] and sampler.banned() == Fraction(1, 3)
}

test "a replay finds that a prefix has no probability, or doesn't exist" {
  var sampler = Sampler.new(), zeros = Zeros {}
  expect sampler.ban_by_replay([1, 0], (edit run) => run.choose([1, 0], edit zeros)).is_zero()
  expect sampler.remaining() == Fraction(1)

  sampler = Sampler.new()
  expect sampler.ban_by_replay([1, 2], flip_three) fails :no_such_choice([1, 2])
  expect sampler.ban_by_replay([1, 1, 1, 0, 0], flip_three) fails :no_such_choice([1, 1, 1, 0])
  expect sampler.remaining() == Fraction(1)
}

test "a replay's weights have to agree with those of other runs" {
  var sampler = Sampler.new(), zeros = Zeros {}
  _ = sampler.ban_by_replay([0], (edit run) => run.choose([1, 2], edit zeros))
  expect sampler.draw(flip_three) fails :different_weights(_)
  expect sampler.ban_by_replay([1, 0], flip_three) fails :different_weights(_)
  expect sampler.ban_by_replay([1, 0], _ => 0) fails :finished_early(_)
  expect sampler.remaining() == Fraction(2, 3)
}

fn offer_third(edit run: Run, weights: [Int]) {
  var zeros = Zeros {}
  flip_in_order(2, edit run)
  _ = run.choose(weights, edit zeros)
}

test "a banned option that had no weight can't come back with one" {
  var sampler = Sampler.new()
  if each(false, true) { _ = sampler.ban_by_replay([1], flip_three) }
  remaining = sampler.remaining()

  expect sampler.ban_by_replay([0, 0, 0], (edit run) => offer_third(edit run, [0, 1])).is_zero()
  expect sampler.remaining() == remaining
  expect sampler.draw(flip_three) fails :different_weights(_)
  expect sampler.ban([0, 0, 0]).is_zero()
  expect sampler.draw((edit run) => offer_third(edit run, [0, 1]))?.path == [0, 0, 1]
}

test "a procedure's own failure cancels a replay, unless the replay had already ended" {
  var sampler = Sampler.new()
  expect sampler.ban_by_replay([1], _ => if true { fail Broken {} }) fails Broken {}
  lost = sampler.ban_by_replay([1], (edit run) => flip_three(edit run) catch _ { fail Broken {} })
  expect lost == Fraction(1, 2)
}
