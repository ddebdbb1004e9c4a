// Turns the caller's random bits into numbers, with no bias.
import big { Nat }
import random

// A source of random bits. Each call returns 64 new ones, and the odds are skewed if any of those
// isn't random.
pub trait Bits { next_bits(edit self) -> u64 }

pub random.Rng is Bits {
  fn next_bits(edit self) -> u64 { @next() }
}

// Returns a number below `limit`, each equally likely. A number that's too large is drawn again,
// since a remainder would favor the small ones. Each try succeeds at least half of the time.
pub fn random_below(limit: Nat, edit bits: any Bits) -> Nat {
  claim result.value() < limit.value()

  // These are the bits of the largest number that's below the limit.
  if limit.is_zero() { panic("no number is below 0") }
  bit_count = limit.bit_length() - Int(limit.count_ones() == 1)
  loop {
    var words = List.filled_by(bit_count.ceil_div(64), _ => bits.next_bits())
    if bit_count % 64 > 0 { words[bit_count / 64] &= (u64(1) << (bit_count % 64)) - 1 }
    number = Nat.from_limbs(words)
    if number.compare(limit) < 0 { return number }
  }
}
