// The weights of one choice. A choice is a raffle, in which each option has as many tickets as its
// weight.
import big { Integer, Nat }
import splitmix
import ./bits { Bits, random_below }
import ./fraction { Fraction }
import ./ratio { Ratio, over }
import ./raffle { dealt, has_won }

pub type Weights {
  pub readonly values: List<Int>,
  pub readonly total: Nat,
  pub readonly fingerprint: u64,
}
  claim every weight in @values { weight >= 0 }
  claim @total.value() == @values.sum() and @total.value() > 0
  claim @fingerprint == fingerprint_of(@values)

// Returns none if a weight is negative, or if none is positive.
pub fn Weights.of(values: [Int]) -> Weights? {
  claim (result is not none) == (values.all(weight => weight >= 0) and values.sum() > 0)
  claim if result is some(weights) { weights.values == values }

  var total: i128 = 0
  for weight in values {
    if weight < 0 { return none }
    total += weight
  }

  if total == 0 { return none }
  Weights { values, total: Integer.from_i128(total).magnitude, fingerprint: fingerprint_of(values) }
}

// Whether an offer gets a fingerprint, by which a sampler finds its one copy (tree/catalog.stet). A
// narrow one is cheaper to copy than to look up.
pub fn is_worth_sharing(values: [Int]) -> Bool { values.size > 64 }

// A number that's very unlikely to be the same for two offers that are worth sharing.
pub fn fingerprint_of(values: [Int]) -> u64 {
  if not is_worth_sharing(values) { return 0 }
  var sum: u64 = 0
  for at, weight in values {
    sum = sum +% splitmix.mix(u64.wrap(weight) +% u64(at) *% splitmix.increment)
  }

  sum
}

// Whether there's such an option, and it has some chance.
pub fn Weights.allows(self, option: Int) -> Bool {
  0 <= option < @values.size and @values[option] > 0
}

// An option's probability, for claims.
pub spec fn Weights.share(self, option: Int) -> Ratio {
  over(@values.get(option) else 0, @total.value())
}

pub fn Weights.probability(self, option: Int) -> Fraction {
  require 0 <= option < @values.size
  claim result.ratio() == @share(option)

  Fraction.from_nats(Nat.from_u64(u64(@values[option])), @total)
}

pub fn Weights.pick(self, edit bits: any Bits) -> Int {
  claim @allows(result)
  claim has_won(dealt(@values, result))

  holder_of(@values, random_below(@total, edit bits))
}

// Returns the option that holds a ticket.
pub fn holder_of(weights: [Int], take ticket: Nat) -> Int {
  // Each option holds a run of tickets that's as long as its weight.
  claim 0 <= result < weights.size
    and 0 <= (old ticket).value() - weights[..result].sum() < weights[result]

  var rest = ticket.to_integer().to_i128() else panic("the total came from an i128")
  for option, weight in weights {
    if rest < weight { return option }
    rest -= weight
  }

  panic("the ticket isn't below the total")
}

// Adds up some of a choice's weights.
pub fn total_of(weights: [Int]) -> Nat {
  claim if weights.sum() >= 0 { result.value() == weights.sum() }

  var total: i128 = 0
  for weight in weights { total += weight }
  Integer.from_i128(total).magnitude
}
