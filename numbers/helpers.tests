import big { Nat }
import ./bits { Bits }

// Gives these words in order, and panics if it's asked for more.
pub data Script { words: List<u64> }

pub Script is Bits {
  fn next_bits(edit self) -> u64 { @words.remove(0) }
}

pub fn just_below(number: Nat) -> Nat {
  number.checked_sub(Nat.from_u64(1)) else panic("no number is below 0")
}
