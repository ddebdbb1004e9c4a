import norepeat { Bits }

// Always picks the first option that has anything left.
pub data Zeros {}

pub Zeros is Bits {
  fn next_bits(edit self) -> u64 { 0 }
}
