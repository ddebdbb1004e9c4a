import norepeat { Fraction, Run, Sampler }
import ./helpers { Zeros }

fn flip_three(edit run: Run) {
  var zeros = Zeros {}
  for _ in 0..3 { _ = run.choose([1, 1], edit zeros) }
}

fn after_first_path() -> Sampler {
  var sampler = Sampler.new()
  _ = sampler.draw(flip_three)
  sampler
}

fn other_paths(edit sampler: Sampler) -> List<List<Int>> {
  var paths = List<List<Int>>()
  while sampler.draw(flip_three) is some(draw) { paths.push(draw.path) }
  paths
}

test "a ban takes only what hadn't been drawn or banned" {
  var sampler = after_first_path()
  expect sampler.ban([0, 1]) == Fraction(1, 4)
  expect sampler.ban([0]) == Fraction(1, 8)
  expect sampler.ban([0]).is_zero() and sampler.ban([0, 1, 1]).is_zero()
  expect sampler.drawn() == Fraction(1, 8) and sampler.banned() == Fraction(3, 8)
  expect other_paths(edit sampler) == [[1, 0, 0], [1, 0, 1], [1, 1, 0], [1, 1, 1]]
}

test "banning the empty prefix exhausts the sampler" {
  var sampler = if each(false, true) { after_first_path() } else { Sampler.new() }
  remaining = sampler.remaining()
  expect sampler.ban([]) == remaining
  expect sampler.is_exhausted() and sampler.draw(flip_three) is none
}

test "a ban that can't be worked out changes nothing" {
  var sampler = after_first_path()
  expect sampler.ban([0, 2, 0]) fails :no_such_choice([0, 2])
  expect sampler.ban([-1]) fails :no_such_choice([-1])
  expect sampler.ban([1, 0]) fails :unexplored([1])
  expect sampler.remaining() == Fraction(7, 8) and sampler.banned().is_zero()
}
