import ./helpers { step }

test "a trail has the probability of the steps that are left in it" {
  trail = Trail([step([1, 3], 1), step([2, 0, 3], 0)])
  expect trail.probability == Fraction(3, 10)
  expect trail.rest().probability == Fraction(2, 5)
  expect trail.rest().steps() == [step([2, 0, 3], 0)]
  expect trail.rest().rest().probability == Fraction(1)
}
