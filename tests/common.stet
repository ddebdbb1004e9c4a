// What the tests share with the jobs in costs/, which can't import a .tests file.
import norepeat { Bits, Run, Sampler }

pub fn reloaded(sampler: Sampler, label: Str = "") -> Sampler {
  Sampler.load(sampler.save(label), label)
}

// Flips a fair coin this many times.
pub fn flip(count: Size, edit run: Run, edit bits: any Bits) -> List<Int> {
  List.filled_by(count, _ => run.choose([1, 1], edit bits))
}

// The weights of words, from the commonest to the rarest.
pub fn frequencies(count: Size) -> List<Int> { List.filled_by(count, at => 1_000_000 / (at + 1)) }
