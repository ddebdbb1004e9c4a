fn odds_of(weights: [Int]) -> Odds { Odds(Weights.of(weights) else panic("valid")) }

fn holders(odds: Odds) -> List<Int> {
  count = odds.total.to_u64() else panic("small")
  List.filled_by(Int(count), ticket => odds.holder(Nat.from_u64(u64(ticket))))
}

test "new odds are the weights" {
  odds = odds_of([1, 0, 2])
  expect holders(odds) == [0, 2, 2] and odds.remaining() == Fraction(1)
}

test "one option's loss leaves the others' odds alone" {
  odds = odds_of([1, 1, 2]).without(0, Fraction(1, 8))
  expect holders(odds) == [0, 1, 1, 2, 2, 2, 2] and odds.remaining() == Fraction(7, 8)
}

test "an option that has lost everything holds no ticket" {
  odds = odds_of([1, 1]).without(0, Fraction(1, 3)).without(0, Fraction(1, 6))
  expect holders(odds) == [1, 1, 1]
  expect odds.without(1, Fraction(1, 2)).remaining().is_zero()
}
