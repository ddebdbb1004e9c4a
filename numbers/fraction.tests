test "a fraction is shown in lowest terms" {
  expect "{Fraction(6, 8)} {Fraction(0, 5)} {Fraction(7, 7)}" == "3/4 0 1"
}

test "fractions are compared by value" {
  expect Fraction(2, 4) == Fraction(1, 2) and Fraction(1, 3) != Fraction(1, 2)
  expect Fraction(1, 3).compare(Fraction(1, 2)) == -1
  expect Fraction(2, 3).compare(Fraction(1, 2)) == 1
}

test "sums and products are exact" {
  expect Fraction(1, 6).add(Fraction(1, 10)) == Fraction(4, 15)
  expect Fraction(2, 3).mul(Fraction(3, 8)) == Fraction(1, 4)
}

test "a long sum keeps a small denominator" {
  var sum = Fraction(0)
  for _ in 0..1000 { sum = sum.add(Fraction(1, 1000)) }
  expect sum == Fraction(1) and sum.denominator.to_u64() == 1000
}

test "a fraction converts to a float even if its parts are too large for one" {
  huge = Nat.from_u64(1).shl(5000)
  expect Fraction.from_nats(huge, huge.shl(2)).to_float() == 0.25

  tiny = Fraction.from_nats(Nat.from_u64(1), huge)
  expect tiny.to_float() == 0.0 and not tiny.is_zero()
}

test "a share of an amount is only given if it's whole" {
  (top, bottom, amount) = (each(0..7), each(1..7), each(0..14))
  share = whole_share(Fraction(top, bottom), Nat.from_u64(u64(amount)))
  if amount * top % bottom == 0 {
    expect share == Nat.from_u64(u64(amount * top / bottom))
  } else {
    expect share is none
  }
}
