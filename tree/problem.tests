fn message(problem: Problem) -> Text { "{problem}" }

test "each problem says where it happened" {
  expect message(:bad_weights(Offer { after: [2], weights: [0, 0] }))
    == "after [2], the weights [0, 0] need one that's positive, and none that's negative"
  expect message(:finished_early(Offer { after: [2], weights: [1, 3] }))
    == "after [2], the procedure finished, but earlier it offered the weights [1, 3]"
  expect message(:no_such_choice([2, 9])) == "the procedure doesn't offer the last choice of [2, 9]"
  expect message(:unexplored([2])) == "the weights after [2] aren't known yet, so use ban_by_replay"
  expect message(:swapped_run) == "the procedure swapped its Run for another sampler's"
}
