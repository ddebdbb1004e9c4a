import codec
import norepeat { Bits, Draw, Fraction, Problem, Run, Sampler }
import random { Rng }
import ./common { flip }

// Always picks the first option that has anything left.
pub data Zeros {}

pub Zeros is Bits {
  fn next_bits(edit self) -> u64 { 0 }
}

// A procedure's own failure.
pub data Broken {}

// Draws until the sampler is exhausted.
pub fn draw_all<T: Owned>(
  edit sampler: Sampler,
  procedure: fn(edit Run) -> T fails Problem,
) -> List<Draw<T>> {
  var draws = List<Draw<T>>()
  while sampler.draw(procedure) is some(draw) { draws.push(draw) }
  draws
}

pub fn paths_of<T: Owned>(draws: [Draw<T>]) -> List<List<Int>> { draws.map(draw => draw.path) }
pub fn values_of(draws: [Draw<Int>]) -> List<Int> { draws.map(draw => draw.value) }

pub fn bytes_of(hex: Str) -> List<u8> {
  codec.from_hex(hex.replace("\n", "")) else panic("it's hex")
}

// The remaining, covered, drawn and banned shares.
pub fn shares_of(sampler: Sampler) -> List<Fraction> {
  [sampler.remaining(), sampler.covered(), sampler.drawn(), sampler.banned()]
}

// The same, with bits that are all 0.
pub fn flip_in_order(count: Size, edit run: Run) {
  var zeros = Zeros {}
  _ = flip(count, edit run, edit zeros)
}

// README.md's procedure.
pub fn drink(edit run: Run, edit bits: any Bits) -> Text {
  if run.choose([3, 1], edit bits) == 1 { return "coffee" }
  ["black tea", "green tea", "mint tea"][run.choose([3, 2, 1], edit bits)]
}

// The same, with bits that are all 0.
pub fn first_drink(edit run: Run) {
  var zeros = Zeros {}
  _ = drink(edit run, edit zeros)
}

// A sampler of drinks, with these bans.
pub fn after_bans(prefixes: [List<Int>]) -> Sampler {
  var sampler = Sampler.new()
  for prefix in prefixes { _ = sampler.ban_by_replay(prefix, first_drink) }
  sampler
}

// Draws until it's exhausted, and lists the paths with their probabilities.
pub fn drinks_left(edit sampler: Sampler, menu: fn(edit Run) fails Problem) -> Text {
  draw_all(edit sampler, menu).map(draw => "{draw.path} {draw.probability}").join(", ")
}

// Makes each of these offers in turn.
pub fn offer_each(offers: [List<Int>], edit run: Run, edit rng: Rng) {
  for weights in offers { _ = run.choose(weights, edit rng) }
}

// Its three paths share their first 200,000 choices. It returns the last option.
pub fn deep_run(edit run: Run, edit rng: Rng) -> Int {
  for _ in 0..200_000 { _ = run.choose([1], edit rng) }
  run.choose([1, 1, 1], edit rng)
}

// Its paths differ in length, and its weights run from 0 to the largest Int.
pub fn varied_run(edit run: Run, edit rng: Rng) {
  if run.choose([3, 1, 2], edit rng) == 1 { return }
  if run.choose([300, 0, 500], edit rng) == 0 { _ = run.choose([Int.max_value(); 2], edit rng) }
  for _ in 0..2 { _ = run.choose([3, 1, 2], edit rng) }
}

// It has forks, trails, closed nodes, and a ban inside a ban.
pub fn varied_sampler() -> Sampler {
  var sampler = Sampler.new(), rng = random.new(5)
  _ = sampler.ban_by_replay([2, 0, 1], (edit run) => varied_run(edit run, edit rng))
  for _ in 0..5 {
    _ = sampler.draw((edit run) => varied_run(edit run, edit rng))
  }

  _ = sampler.ban([2, 0])
  sampler
}
