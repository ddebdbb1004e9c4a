// Saves that the first version of the format wrote. Every later version has to load them, so never
// change these bytes. Between them they have each kind of entry.
import norepeat { Fraction, Sampler }
import random
import ./common { reloaded }
import ./helpers { bytes_of, draw_all, drinks_left, first_drink, paths_of, shares_of, varied_run }

const new_save = """
  6e6f726570656174000000010000000000000017844e00c4306ae1a7ee404101408232ababed6061c030c6e34a39
  6f276c9272
  """

const varied_save = """
  6e6f726570656174000000010000000000000104844e00c4306ae1a7ee4a012bfffffffffffffda84a12bfffffff
  ffffffda80447468c3a98232ababed6343030102e9032c010000f401eb02ffffffffffffff7fffffffffffffff7f
  6cc179fa8304082d9de69e004200024a707fffffffffffff1f00c179fa8304082d9de69e014200024923ffffffff
  ffffffb8c179fa8304082d9de69e014200024923ffffffffffffffb8c1161f828d8332ab4301020243020000c179
  fa8304082d9de69e0041004106c179fa8304082d9de69e024200014124c1161f828d8332ab420200420000c179fa
  8304082d9de69e004200024101c1161f828d8332ab420201420000c1161f828d8332ab4040c1161f828d8332ab40
  40c02bbbfc2a4ed5b9d76226
  """

test "the first version's saves load, and carry on as their samplers did" {
  expect "{shares_of(Sampler.load(bytes_of(new_save), ""))}" == "[1, 0, 0, 0]"

  var sampler = Sampler.load(bytes_of(varied_save), "thé")
  expect "{shares_of(sampler)}" == "[437/576, 139/576, 103/576, 1/16]"

  var rng = random.new(1)
  paths = paths_of(draw_all(edit sampler, (edit run) => varied_run(edit run, edit rng)))
  expect paths.size == 41
  expect "{paths[..5]}" == "[[2, 2, 0, 0], [0, 2, 2, 0], [0, 2, 2, 1], [0, 2, 1, 2], [1]]"
}

// A sampler of drinks, after a ban of [0, 2].
const no_mint_tea = """
  6e6f726570656174000000010000000000000030844e00c4306ae1a7ee41034118466472696e6b738232ababed62
  4203014303020161c1161f828d8332ab420002420001d2c8e0a68f3ee2b8
  """

test "a ban in the first version's save stays for good" {
  var sampler = Sampler.load(bytes_of(no_mint_tea), "drinks")
  expect sampler.remaining() == Fraction(7, 8) and sampler.lift([0, 2]).is_zero()
  expect sampler.ban_by_replay([1], first_drink) == Fraction(1, 4)

  sampler = reloaded(sampler)
  expect sampler.lift([]) == Fraction(1, 4) and sampler.banned() == Fraction(1, 8)
  expect sampler.ban([0]) == Fraction(5, 8) and sampler.lift([0]) == Fraction(5, 8)
  expect drinks_left(edit sampler, first_drink) == "[0, 0] 3/8, [0, 1] 1/4, [1] 1/4"
}
