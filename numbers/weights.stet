// The weights of one choice. A choice is a raffle, in which each option has as many tickets as its
// weight.
import big { Integer, Nat }
import ./bits { Bits, random_below }
import ./fraction { Fraction }
import ./ratio { Ratio, over }
import ./raffle { dealt, has_won }

pub type Weights { pub readonly values: List<Int>, pub readonly total: Nat }
  claim every weight in @values { weight >= 0 }
  claim @total.value() == @values.sum() and @total.value() > 0

// Returns none if a weight is negative, or if none is positive.
pub fn Weights.of(values: [Int]) -> Weights? {
  claim (result is not none) == (values.all(weight => weight >= 0) and values.sum() > 0)
  claim if result is some(weights) { weights.values == values }

  var total: i128 = 0
  for weight in values {
    if weight < 0 { return none }
    total += weight
  }

  if total == 0 { return none }
  Weights { values, total: Integer.from_i128(total).magnitude }
}

// Whether there's such an option, and it has some chance.
pub fn Weights.allows(self, option: Int) -> Bool {
  0 <= option < @values.size and @values[option] > 0
}

// An option's probability, for claims.
pub spec fn Weights.share(self, option: Int) -> Ratio {
  over(@values.get(option) else 0, @total.value())
}

pub fn Weights.probability(self, option: Int) -> Fraction {
  require 0 <= option < @values.size
  claim result.ratio() == @share(option)

  Fraction.from_nats(Nat.from_u64(u64(@values[option])), @total)
}

pub fn Weights.pick(self, edit bits: any Bits) -> Int {
  claim @allows(result)
  claim has_won(dealt(@values, result))

  ticket =
    random_below(@total, edit bits).to_integer().to_i128() else panic("the total came from an i128")
  @holder(ticket)
}

// Returns the option that holds a ticket.
fn Weights.holder(self, ticket: i128) -> Int {
  require ticket >= 0

  // Each option holds a run of tickets that's as long as its weight.
  claim 0 <= result < @values.size and 0 <= ticket - @values[..result].sum() < @values[result]

  var rest = ticket
  for option, weight in @values {
    if rest < weight { return option }
    rest -= weight
  }

  panic("the ticket isn't below the total")
}
