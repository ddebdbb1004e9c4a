import random
import ./helpers { Script, just_below }

test "weights are refused if one is negative or none is positive" {
  expect Weights.of([]) is none
  expect Weights.of([0, 0]) is none
  expect Weights.of([5, -1]) is none
}

test "each option holds as many tickets as its weight" {
  weights = Weights.of([0, 2, 0, 3, 1]) else panic("valid")
  expect List.filled_by(6, ticket => holder_of(weights.values, Nat.from_u64(u64(ticket))))
    == [1, 1, 3, 3, 3, 4]
  expect weights.probability(3) == Fraction(1, 2)
}

test "weights may add up to more than 64 bits" {
  weights = Weights.of([Int.max_value(); 3]) else panic("valid")
  expect weights.probability(2) == Fraction(1, 3)

  var rng = random.new(1)
  expect Set.of(List.filled_by(50, _ => weights.pick(edit rng))) == Set.of([0, 1, 2])
}

test "an option is picked from its first ticket to its last, past 64 bits too" {
  weights = Weights.of([Int.max_value(); 5]) else panic("valid")
  weight = Nat.from_u64(u64(Int.max_value()))
  option = each(0..5)
  first = weight.mul(Nat.from_u64(u64(option)))
  last = just_below(first.add(weight))

  too_large = weight.mul(Nat.from_u64(5)).low_limbs(2)
  var script = Script { words: too_large + each(first, last).low_limbs(2) }
  expect weights.pick(edit script) == option and script.words.is_empty()
}
