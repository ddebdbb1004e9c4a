import ./helpers { Script, just_below }

fn odds_of(weights: [Int]) -> Odds { Odds(Frozen.of(Weights.of(weights) else panic("valid"))) }

fn holders(odds: Odds) -> List<Int> {
  count = odds.total.to_u64() else panic("small")
  List.filled_by(Int(count), ticket => odds.holder(Nat.from_u64(u64(ticket))))
}

test "new odds are the weights" {
  odds = odds_of([1, 0, 2])
  expect holders(odds) == [0, 2, 2] and odds.remaining() == Fraction(1)
}

test "one option's loss leaves the others' odds alone" {
  odds = odds_of([1, 1, 2]).after(:draw, 0, Fraction(1, 8))
  expect holders(odds) == [0, 1, 1, 2, 2, 2, 2] and odds.remaining() == Fraction(7, 8)
}

test "an option that has lost everything holds no ticket" {
  odds = odds_of([1, 1]).after(:draw, 0, Fraction(1, 3)).after(:draw, 0, Fraction(1, 6))
  expect holders(odds) == [1, 1, 1]
  expect odds.after(:draw, 1, Fraction(1, 2)).remaining().is_zero()
}

test "only what was lost to a ban is liftable, however the tickets are split later" {
  odds = odds_of([1, 1]).after(:ban, 0, Fraction(1, 4)).after(:draw, 1, Fraction(1, 3))
  expect odds.remaining() == Fraction(5, 12) and odds.liftable() == Fraction(1, 4)
}

test "an option gets its tickets back, even if that splits them" {
  odds = odds_of([1, 1]).after(:ban, 0, Fraction(1, 2)).after(:lift, 0, Fraction(1, 3))
  expect holders(odds) == [0, 0, 1, 1, 1]
  expect odds.remaining() == Fraction(5, 6) and odds.liftable() == Fraction(1, 6)
}

test "an option is picked from its first ticket to its last, however many words they need" {
  // The first option loses one ticket, out of 7 times `unit`.
  unit = Nat.from_u64(1).shl(each(1, 60, 61, 62, 64, 125, 126, 128, 1000, 20_000))
  seven_units = unit.mul(Nat.from_u64(7))
  odds = odds_of([1, 0, 2, 1, 3]).after(:draw, 0, Fraction.from_nats(Nat.from_u64(1), seven_units))

  (option, from, to) = each((0, 0, 1), (2, 1, 3), (3, 3, 4), (4, 4, 7))
  first = if from == 0 { Nat.zero() } else { just_below(unit.mul(Nat.from_u64(u64(from)))) }
  last = just_below(just_below(unit.mul(Nat.from_u64(u64(to)))))

  // The number that's offered first is the smallest that no option holds.
  word_count = seven_units.limbs.size
  too_large = just_below(seven_units).low_limbs(word_count)
  var script = Script { words: too_large + each(first, last).low_limbs(word_count) }
  expect odds.pick(edit script) == option and script.words.is_empty()
}

type Weight = Int where 0 <= it <= 3
type Pattern = List<Weight> where it.size <= 8
data Move { option: u16, halves: u8, is_loss: Bool }
type Moves = List<Move> where it.size <= 30

test "the tickets are dealt in order, whichever options have changed" (
  pattern: Pattern,
  repeats: u8,
  changes: Moves,
) {
  weights = List.filled(Int(repeats), pattern.map(weight => Int(weight))).join([]) + [1]
  all = 2 * weights.sum()

  // The plain way, with a count of half tickets for each option. The first change splits them.
  var counts = weights.map(weight => 2 * weight), changed = Map<Int, Nat>()
  var odds = odds_of(weights).after(:draw, 0, Fraction(0, all))
  for change in changes {
    option = Int(change.option) % weights.size
    most = if change.is_loss { counts[option] } else { 2 * weights[option] - counts[option] }
    moved = Int(change.halves) % (most + 1)
    if change.is_loss {
      odds = odds.after(:ban, option, Fraction(moved, all))
      counts[option] -= moved
    } else {
      odds = odds.after(:lift, option, Fraction(moved, all))
      counts[option] += moved
    }

    changed[option] = Nat.from_u64(u64(counts[option]))
  }

  expected = List.filled_by(counts.size, option => List.filled(counts[option], option)).join([])
  expect holders(odds) == expected

  again = Odds.from_tickets(
    odds.weights,
    odds.scale,
    changed,
    Nat.zero(),
    proof_only(TicketCounts { counts: weights.map(_ => 0) }),
  )
  expect holders(again) == expected
}
