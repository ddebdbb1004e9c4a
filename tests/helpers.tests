import norepeat { Bits, Fraction, Sampler }

// Always picks the first option that has anything left.
pub data Zeros {}

pub Zeros is Bits {
  fn next_bits(edit self) -> u64 { 0 }
}

pub fn reloaded(sampler: Sampler, label: Str = "") -> Sampler {
  Sampler.load(sampler.save(label), label)
}

// The remaining, covered, drawn and banned shares.
pub fn shares_of(sampler: Sampler) -> List<Fraction> {
  [sampler.remaining(), sampler.covered(), sampler.drawn(), sampler.banned()]
}
