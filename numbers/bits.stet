// Turns the caller's random bits into numbers, with no bias.
import big { Nat }
import random

// A source of random bits. Each call returns 64 new ones.
pub trait Bits { next_bits(edit self) -> u64 }

pub random.Rng is Bits {
  fn next_bits(edit self) -> u64 { @next() }
}

// Returns a number below `limit`, each equally likely. A number that's too large is drawn again,
// since a remainder would favor the small ones. Each try succeeds at least half of the time.
pub fn random_below(limit: Nat, edit bits: any Bits) -> Nat {
  claim result.value() < limit.value()

  largest = limit.checked_sub(Nat.from_u64(1)) else panic("no number is below 0")
  bit_count = largest.bit_length()
  loop {
    words = List.filled_by(bit_count.ceil_div(64), _ => bits.next_bits())
    number = Nat.from_limbs(words).low_bits(bit_count)
    if number.compare(limit) < 0 { return number }
  }
}
