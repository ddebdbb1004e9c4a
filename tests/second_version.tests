// Saves that the second version of the format wrote. Every later version has to load them, so never
// change these bytes. Between them they have each kind of entry.
import norepeat { Sampler }
import ./helpers { bytes_of, shares_of, varied_sampler }

const new_save = """
  6e6f726570656174000000020000000000000017844e00c4306ae1a7ee404101408232ababed6061c030c64351d4
  6eb8cf9cbe
  """

const varied_save = """
  6e6f726570656174000000020000000000000108844e00c4306ae1a7ee4a5207ffffffffffff5bf04b02a2ffffff
  fffffffaba00447468c3a98232ababed6343030102e9032c010000f401eb02ffffffffffffff7fffffffffffffff
  7f6dc179fa8304082d9de69e004200024a707fffffffffffff1f00c179fa8304082d9de69e014200024923ffffff
  ffffffffb8c179fa8304082d9de69e014200024923ffffffffffffffb8c1161f828d8332ab4301020243020000c1
  79fa8304082d9de69e0041004106c0528ac1161f828d8332ab420200420000c179fa8304082d9de69e0042000241
  01c179fa8304082d9de69e024200014124c1161f828d8332ab4040c02bbbc1161f828d8332ab420201420000c182
  d5828d8332ab4040efa348b6d2d21029
  """

test "the second version's saves load, and their bans can be lifted" {
  expect "{shares_of(Sampler.load(bytes_of(new_save), ""))}" == "[1, 0, 0, 0]"

  var sampler = Sampler.load(bytes_of(varied_save), "thé")
  expect "{shares_of(sampler)}" == "[403/576, 173/576, 103/576, 35/288]"
  expect sampler.lift([2, 0, 1]).is_zero() and "{sampler.lift([2])}" == "35/288"
}

test "the same history gives the same bytes in every process" {
  expect Sampler.new().save("") == bytes_of(new_save)
  expect varied_sampler().save("thé") == bytes_of(varied_save)
}
