import ./helpers { step, tickets_of }

fn trail_of(steps: [Step]) -> Node { :trail(Frozen.of(Trail(steps))) }

test "a trail's first step becomes a fork with the same probability remaining" {
  node = trail_of([step([1, 3], 1), step([1, 1], 0)])
  expect node.remaining() == Fraction(5, 8)

  fork = node.next_fork() else panic("the trail has a step")
  expect fork.odds.remaining() == Fraction(5, 8)
  expect tickets_of(fork) == [2, 3]
  expect [0, 1].map(option => fork.child(option).remaining()) == [Fraction(1), Fraction(1, 2)]
}

test "an option can't be taken if it has no weight or no paths left" {
  fork = trail_of([step([1, 0, 1], 2)]).next_fork() else panic("the trail has a step")
  expect [-1, 0, 1, 2, 3].filter(option => fork.can_take(option)) == [0]
}

test "only a node with nothing remaining is pruned" {
  expect trail_of([step([0, 7], 1), step([4], 0)]).pruned() is :closed
  expect trail_of([step([1, 7], 1)]).pruned() is :trail(_)
}

test "a node that a lift could reopen isn't pruned" {
  expect Node.trail(Frozen.of(Trail([step([4], 0)], is_banned: true))).pruned() is :trail(_)
}

fn folded_of(weights: [Int], scale: u64) -> Folded {
  Folded(Frozen.of(Weights.of(weights) else panic("the weights are valid")), Nat.from_u64(scale))
}

test "a folded fork unfolds to the tickets that its scale gives" {
  var folded = folded_of([1, 3, 0, 2], 4)
  expect folded.add(1, trail_of([step([1, 1], 0)])) and folded.add(3, :closed)

  node = Node.folded(Frozen.of(folded))
  expect node.remaining() == Fraction(5, 12) and not node.is_exhausted()

  fork = node.next_fork() else panic("it's a fork")
  expect "{tickets_of(fork)} of {fork.odds.denominator()}" == "[4, 6, 0, 0] of 24"
  expect fork.odds.scale == Nat.from_u64(4)
}

test "a folded fork refuses a missing option, a second child and part of a ticket" {
  var folded = folded_of([1, 1], 3)
  expect folded.add(0, :closed)
  expect not folded.add(each(-1, 0, 2), :closed)
  expect not folded.add(1, trail_of([step([1, 1], 0)]))
  expect folded.remaining == Fraction(1, 2)
}
