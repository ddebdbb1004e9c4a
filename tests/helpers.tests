import codec
import norepeat { Bits, Fraction, Run, Sampler }
import random { Rng }

// Always picks the first option that has anything left.
pub data Zeros {}

pub Zeros is Bits {
  fn next_bits(edit self) -> u64 { 0 }
}

pub fn reloaded(sampler: Sampler, label: Str = "") -> Sampler {
  Sampler.load(sampler.save(label), label)
}

pub fn bytes_of(hex: Str) -> List<u8> {
  codec.from_hex(hex.replace("\n", "")) else panic("it's hex")
}

// The remaining, covered, drawn and banned shares.
pub fn shares_of(sampler: Sampler) -> List<Fraction> {
  [sampler.remaining(), sampler.covered(), sampler.drawn(), sampler.banned()]
}

// Its paths differ in length, and its weights run from 0 to the largest Int.
pub fn varied_run(edit run: Run, edit rng: Rng) {
  if run.choose([3, 1, 2], edit rng) == 1 { return }
  if run.choose([300, 0, 500], edit rng) == 0 { _ = run.choose([Int.max_value(); 2], edit rng) }
  for _ in 0..2 { _ = run.choose([3, 1, 2], edit rng) }
}

// It has forks, trails, closed nodes, and a ban inside a ban.
pub fn varied_sampler() -> Sampler {
  var sampler = Sampler.new(), rng = random.new(5)
  _ = sampler.ban_by_replay([2, 0, 1], (edit run) => varied_run(edit run, edit rng))
  for _ in 0..5 {
    _ = sampler.draw((edit run) => varied_run(edit run, edit rng))
  }

  _ = sampler.ban([2, 0])
  sampler
}
