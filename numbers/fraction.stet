// Exact fractions that are 0 or more, of any size.
import big { Nat }
import ./ratio { Ratio, over }

// A fraction is only reduced when it's shown, since that costs far more than its arithmetic does.
pub type Fraction { numerator: Nat, denominator: Nat }
  claim @denominator.value() > 0

// The fraction's value, for claims.
pub spec fn Fraction.ratio(self) -> Ratio { over(@numerator.value(), @denominator.value()) }

pub Fraction is Equal {
  fn equals(self, other: Fraction) -> Bool {
    claim result == @ratio().equals(other.ratio())

    @compare(other) == 0
  }
}

Fraction is Shown {
  fn text(self) -> Text {
    lowest = @reduced()
    if lowest.denominator.to_u64() == 1 { return "{lowest.numerator}" }
    "{lowest.numerator}/{lowest.denominator}"
  }
}

pub fn Fraction.new(numerator: Int, denominator: Int = 1) -> Fraction {
  require numerator >= 0, denominator > 0
  claim result.ratio() == over(numerator, denominator)

  Fraction.from_nats(Nat.from_u64(u64(numerator)), Nat.from_u64(u64(denominator)))
}

pub fn Fraction.from_nats(take numerator: Nat, take denominator: Nat) -> Fraction {
  require not denominator.is_zero()

  Fraction { numerator, denominator }
}

// These two aren't in lowest terms, unless the fraction came from `reduced`.
pub fn Fraction.numerator(self) -> read Nat { @numerator }
pub fn Fraction.denominator(self) -> read Nat { @denominator }

pub fn Fraction.is_zero(self) -> Bool { @numerator.is_zero() }

// Returns -1, 0 or 1, as this is less than, equal to or greater than `other`.
pub fn Fraction.compare(self, other: Fraction) -> Int {
  claim result == @ratio().minus(other.ratio()).top.sign()

  @numerator.mul(other.denominator).compare(other.numerator.mul(@denominator))
}

pub fn Fraction.mul(self, other: Fraction) -> Fraction {
  claim result.ratio() == @ratio().times(other.ratio())

  Fraction {
    numerator: @numerator.mul(other.numerator),
    denominator: @denominator.mul(other.denominator),
  }
}

// The sum is over the least common denominator, so a long run of sums stays small.
pub fn Fraction.add(self, other: Fraction) -> Fraction {
  claim result.ratio().equals(@ratio().plus(other.ratio()))

  (mine, theirs) = common_multipliers(@denominator, other.denominator)
  Fraction {
    numerator: @numerator.mul(mine).add(other.numerator.mul(theirs)),
    denominator: @denominator.mul(mine),
  }
}

// Returns 1 minus this fraction, which mustn't be above 1.
pub fn Fraction.complement(self) -> Fraction {
  claim result.ratio() == over(1, 1).minus(@ratio())

  numerator = @denominator.checked_sub(@numerator) else panic("the fraction is above 1")
  Fraction { numerator, denominator: @denominator }
}

// Returns the same number in lowest terms.
pub fn Fraction.reduced(self) -> Fraction {
  claim result.ratio().equals(@ratio())

  divisor = @numerator.gcd(@denominator)
  Fraction {
    numerator: divide_exactly(@numerator, divisor),
    denominator: divide_exactly(@denominator, divisor),
  }
}

// Returns the nearest float. That can be 0 or 1 when the fraction isn't.
pub fn Fraction.to_float(self) -> F64 {
  @numerator.to_integer().divide_to_float(@denominator.to_integer()) else F64.infinity()
}

// Returns `a` minus `b`, which mustn't be above it.
pub fn difference(a: Fraction, b: Fraction) -> Fraction {
  claim result.ratio().equals(a.ratio().minus(b.ratio()))

  (for_a, for_b) = common_multipliers(a.denominator, b.denominator)
  numerator = a.numerator.mul(for_a).checked_sub(b.numerator.mul(for_b)) else panic("it's below 0")
  Fraction { numerator, denominator: a.denominator.mul(for_a) }
}

// Returns what to multiply `a` and `b` by, to get their least common multiple.
pub fn common_multipliers(a: Nat, b: Nat) -> (Nat, Nat) {
  claim a.value() * result.0.value() == b.value() * result.1.value()
  claim if a.value() > 0 and b.value() > 0 { result.0.value() > 0 and result.1.value() > 0 }

  order = a.compare(b)
  if order == 0 { return (Nat.from_u64(1), Nat.from_u64(1)) }
  if order > 0 { return multipliers_of(a, b) }
  (for_b, for_a) = multipliers_of(b, a)
  (for_a, for_b)
}

// The smaller usually divides the larger, and then one division is enough.
fn multipliers_of(larger: Nat, smaller: Nat) -> (Nat, Nat) {
  division = larger.div_rem(smaller) else panic("no denominator is 0")
  if division.remainder.is_zero() { return (Nat.from_u64(1), division.quotient) }
  divisor = smaller.gcd(division.remainder)
  (divide_exactly(smaller, divisor), divide_exactly(larger, divisor))
}

pub fn divide_exactly(product: Nat, factor: Nat) -> Nat {
  claim result.value() * factor.value() == product.value()

  division = product.div_rem(factor) else panic("the factor is 0")
  if not division.remainder.is_zero() { panic("the factor doesn't divide the product") }
  division.quotient
}

// Returns a share of `amount`, or none if that isn't a whole number.
pub fn whole_share(share: Fraction, amount: Nat) -> Nat? {
  spec exact = over(amount.value(), 1).times(share.ratio())
  claim (result is not none) == (exact.top % exact.bottom == 0)
  claim if result is some(part) { part.value() * exact.bottom == exact.top }

  // Dividing first is far faster if the numbers are large, and about the same size.
  most = amount.div_rem(share.denominator) else panic("no denominator is 0")
  rest =
    most.remainder.mul(share.numerator).div_rem(share.denominator) else panic("no denominator is 0")
  if not rest.remainder.is_zero() { return none }
  most.quotient.mul(share.numerator).add(rest.quotient)
}
