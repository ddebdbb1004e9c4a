import random

test "weights are refused if one is negative or none is positive" {
  expect Weights.of([]) is none
  expect Weights.of([0, 0]) is none
  expect Weights.of([5, -1]) is none
}

test "each option holds as many tickets as its weight" {
  weights = Weights.of([0, 2, 0, 3, 1]) else panic("valid")
  expect List.filled_by(6, ticket => weights.holder(ticket)) == [1, 1, 3, 3, 3, 4]
  expect weights.probability(3) == Fraction(1, 2)
}

test "weights may add up to more than 64 bits" {
  weights = Weights.of([Int.max_value(); 3]) else panic("valid")
  expect weights.probability(2) == Fraction(1, 3)

  var rng = random.new(1)
  expect Set.of(List.filled_by(50, _ => weights.pick(edit rng))) == Set.of([0, 1, 2])
}
