import random

fn start(root: Node) -> Walk { Walk.from(root, Catalog.new()) else panic("a path remains") }

test "a second walk takes the option that the first left, however unlikely it was" (seed: Int) {
  var rng = random.new(seed), first = start(:unexplored)
  taken = first.choose([1, 1_000_000], edit rng)

  var second = start(first.close().node)
  expect second.choose([1, 1_000_000], edit rng) == 1 - taken
  expect Walk.from(second.close().node, Catalog.new()) is none
}

test "a walk has to be offered what an earlier one was" {
  var rng = random.new(1), first = start(:unexplored)
  _ = first.choose([1, 2], edit rng)

  var second = start(first.close().node)
  expect second.choose([2, 1], edit rng) fails :different_weights(_)
  expect second.check_end() fails :finished_early(_)
}
