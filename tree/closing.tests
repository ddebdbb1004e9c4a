import ./helpers { step }

test "closing an unexplored node's own prefix takes all of it" {
  closing = Closing.of_new_steps([])
  expect closing.node is :closed and closing.lost == Fraction(1)
}

test "a loss is scaled by each option on the way up, and the last one closes the fork" {
  first = Closing.of_new_steps([step([1, 3], 0)])
  expect first.lost == Fraction(1, 4)

  fork = first.node.next_fork() else panic("one option is left")
  part = Closing.of_new_steps([step([1, 1], 0)])
    .up_to(fork, 1, proof_only([Choice { weights: [1, 1], option: 0 }]))
  expect part.lost == Fraction(3, 8) and part.node.remaining() == Fraction(3, 8)

  whole = Closing.of_new_steps([]).up_to(fork, 1, proof_only([]))
  expect whole.lost == Fraction(3, 4) and whole.node is :closed
}

test "closing a fork takes only what was left in it" {
  fork = Closing.of_new_steps([step([1, 3], 1)]).node.next_fork() else panic("one option is left")
  expect Closing.of_fork(fork).lost == Fraction(1, 4)
}
