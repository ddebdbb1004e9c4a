import norepeat { Fraction, Mismatch, Run, Sampler }
import ./common { reloaded }
import ./helpers { Zeros, after_bans, draw_all, drinks_left, first_drink, shares_of, values_of }

const all_drinks = "[0, 0] 3/8, [0, 1] 1/4, [0, 2] 1/8, [1] 1/4"

test "a lift brings a path back, once" {
  var sampler = after_bans([[0, 2]])
  expect sampler.lift([0, 2]) == Fraction(1, 8)
  expect sampler.remaining() == Fraction(1) and sampler.banned().is_zero()
  expect sampler.lift([0, 2]).is_zero()
  expect drinks_left(edit sampler, first_drink) == all_drinks
}

test "an exhausted sampler draws again after a lift" {
  var sampler = after_bans([[0, 2]])
  _ = drinks_left(edit sampler, first_drink)
  expect "{shares_of(sampler)}" == "[0, 1, 7/8, 1/8]"
  expect sampler.lift([0, 2]) == Fraction(1, 8) and not sampler.is_exhausted()

  draw = sampler.draw(first_drink) else panic("a path came back")
  expect "{draw.path} {draw.probability} {draw.covered}" == "[0, 2] 1/8 1"
  expect "{shares_of(sampler)}" == "[0, 1, 1, 0]"
}

test "a lift undoes the longer bans under its prefix, and no others" {
  var sampler = after_bans([[0, 1], [0, 2], [1]])
  expect sampler.banned() == Fraction(5, 8)
  expect sampler.lift([0]) == Fraction(3, 8) and sampler.banned() == Fraction(1, 4)
  expect drinks_left(edit sampler, first_drink) == "[0, 0] 3/8, [0, 1] 1/4, [0, 2] 1/8"
}

test "a shorter ban stays whole" {
  var sampler = after_bans([[0, 2]])
  expect sampler.ban_by_replay([0], first_drink) == Fraction(5, 8)
  expect sampler.lift([0, 2]).is_zero() and sampler.lift([0, 1]).is_zero()
  expect sampler.remaining() == Fraction(1, 4)
  expect sampler.lift([0]) == Fraction(3, 4) and sampler.remaining() == Fraction(1)
}

test "a shorter ban stays whole even if it removed nothing" {
  var sampler = after_bans([[0, 1], [0, 2]])
  if each(false, true) { _ = sampler.draw(first_drink) } else { _ = sampler.ban([0, 0]) }
  teas = sampler.banned()
  expect sampler.ban([0]).is_zero()

  if each(false, true) { sampler = reloaded(sampler) }
  expect sampler.lift([0, 2]).is_zero() and sampler.remaining() == Fraction(1, 4)
  expect sampler.lift([0]) == teas
}

test "so does a ban of an exhausted sampler" {
  var sampler = after_bans([[0], [1]])
  expect sampler.ban([]).is_zero() and sampler.lift([1]).is_zero()
  expect sampler.lift([]) == Fraction(1)
}

fn no_real_choice(edit run: Run) {
  var zeros = Zeros {}
  for _ in 0..3 { _ = run.choose([7], edit zeros) }
}

test "so does one among choices that have a single option" {
  var sampler = Sampler.new()
  expect sampler.ban_by_replay([0, 0, 0], no_real_choice) == Fraction(1)
  expect sampler.ban([0]).is_zero() and sampler.lift([0, 0]).is_zero()
  expect sampler.lift([0]) == Fraction(1) and sampler.draw(no_real_choice)?.path == [0, 0, 0]
}

const not_banned: List<List<Int>> = [[], [1], [7], [-1], [0, 2, 5]]

test "a new sampler has nothing to lift, until everything is banned" {
  var sampler = Sampler.new()
  for prefix in not_banned { expect sampler.lift(prefix).is_zero() }
  expect sampler.save("") == Sampler.new().save("")

  expect sampler.ban_by_replay([], first_drink) == Fraction(1)
  expect sampler.lift([]) == Fraction(1)
  expect drinks_left(edit sampler, first_drink) == all_drinks
}

test "a lift beside or inside a ban leaves no trace" {
  var sampler = after_bans([[0, 2]])
  if each(false, true) { _ = sampler.ban([0, 0]) }
  save = sampler.save("")
  for prefix in not_banned[1..] + [[0, 1], [0, 3]] { expect sampler.lift(prefix).is_zero() }
  expect sampler.save("") == save
}

test "the weights are still known after a lift, and the prefix can be banned again" {
  var sampler = after_bans([[0, 2]]), zeros = Zeros {}
  _ = sampler.lift([0, 2])
  expect sampler.ban([1]) == Fraction(1, 4)
  expect sampler.draw((edit run) => {
    _ = run.choose([3, 1], edit zeros)
    run.choose([3, 2, 2], edit zeros)
  }) fails :different_weights(Mismatch { after: [0], expected: [3, 2, 1], offered: [3, 2, 2] })

  expect sampler.ban([0, 2]) == Fraction(1, 8)
}

fn longer_menu(edit run: Run) {
  var zeros = Zeros {}
  if run.choose([3, 1], edit zeros) == 0 { _ = run.choose([3, 2, 1, 2], edit zeros) }
}

test "a change in a part that's all been drawn isn't noticed after a lift" {
  var sampler = after_bans([[1]])
  expect drinks_left(edit sampler, first_drink) == "[0, 0] 3/8, [0, 1] 1/4, [0, 2] 1/8"
  expect sampler.lift([1]) == Fraction(1, 4)
  expect drinks_left(edit sampler, longer_menu) == "[1] 1/4"
}

test "weights that were never seen under a ban may change before its lift" {
  var sampler = Sampler.new()
  expect sampler.ban_by_replay([0], first_drink) == Fraction(3, 4)
  expect sampler.lift([0]) == Fraction(3, 4)
  expect drinks_left(edit sampler, longer_menu)
    == "[0, 0] 9/32, [0, 1] 3/16, [0, 2] 3/32, [0, 3] 3/16, [1] 1/4"
}

test "a prefix that doesn't exist passes inside a ban, and is refused once that's lifted" {
  var sampler = after_bans([[0]])
  expect sampler.ban([0, 9]).is_zero() and sampler.lift([0]) == Fraction(3, 4)
  expect sampler.ban([0, 9]) fails :unexplored([0])
  expect sampler.ban_by_replay([0, 9], first_drink) fails :no_such_choice([0, 9])
  expect sampler.remaining() == Fraction(1)
}

test "a path that was drawn before its ban doesn't come back" {
  var sampler = Sampler.new()
  expect sampler.draw(first_drink)?.path == [0, 0]
  expect sampler.ban([0]) == Fraction(3, 8) and sampler.lift([]) == Fraction(3, 8)
  expect drinks_left(edit sampler, first_drink) == "[0, 1] 1/4, [0, 2] 1/8, [1] 1/4"
}

test "a ban can be lifted after a save and a load" {
  saved = after_bans([[0, 2], [1]])
  var loaded = reloaded(saved)
  expect loaded.lift([1]) == Fraction(1, 4) and saved.remaining() == Fraction(5, 8)

  loaded = reloaded(loaded)
  expect loaded.remaining() == Fraction(7, 8) and loaded.banned() == Fraction(1, 8)
  expect loaded.lift([0, 2]) == Fraction(1, 8)
}

fn options_left(edit sampler: Sampler, weights: [Int]) -> List<Int> {
  var zeros = Zeros {}
  values_of(draw_all(edit sampler, (edit run) => run.choose(weights, edit zeros)))
}

test "so can those at the ends of a wide choice's halves" {
  (width, banned) = each(
    (64, [0, 31, 32, 63]),
    (65, [0, 31, 32, 64]),
    (128, [0, 63, 64, 127]),
    (129, [0, 63, 64, 128]),
  )

  var sampler = Sampler.new(), zeros = Zeros {}
  weights = List.filled(width, 1)
  for option in banned {
    _ = sampler.ban_by_replay([option], (edit run) => run.choose(weights, edit zeros))
  }

  others = List.filled_by(width, option => option).filter(option => not banned.has(option))
  expect options_left(edit sampler, weights) == others

  sampler = reloaded(sampler)
  expect sampler.lift([]) == Fraction(4, width)
  expect options_left(edit sampler, weights) == banned and sampler.drawn() == Fraction(1)
}
