// A forged save has a right checksum, so it reaches the code behind the envelope.
import norepeat { Fraction, Offer, Sampler }
import random { Rng }
import ../saving/envelope { seal, unseal }
import ./common { reloaded }
import ./helpers { shares_of, varied_sampler }

// Draws every path that's left, and returns the sum of their probabilities. The procedure starts
// with no choices, and learns each one when it's told that it finished early.
fn drawable_share(edit sampler: Sampler) -> Fraction {
  var known = Map<List<Int>, List<Int>>(), drawn = Set<List<Int>>()
  var sum = Fraction(0), rng = random.new(1)
  while not sampler.is_exhausted() {
    var path = List<Int>(), probability = Fraction(1)
    _ = sampler.draw(
      (edit run) => while known.get(path) is some(weights) {
        option = run.choose(weights, edit rng)
        probability = probability.mul(share_of(weights, option))
        path.push(option)
      }
    ) catch :finished_early(Offer { after, weights }) {
      expect not known.has(after)
      known[after] = weights
      continue
    }

    expect not drawn.has(path)
    drawn.add(path)
    sum = sum.add(probability)
  }

  sum
}

// Forged weights may add up to more than an Int holds.
fn share_of(weights: [Int], option: Int) -> Fraction {
  var total = Fraction(0)
  for weight in weights { total = total.add(Fraction(weight)) }
  Fraction.from_nats(Fraction(weights[option]).numerator(), total.numerator())
}

// Returns whether it loaded.
fn expect_sound_or_refused(contents: [u8]) -> Bool {
  var sampler = Sampler.load(seal(2, contents), "") catch _ { return false }
  remaining = sampler.remaining()
  expect remaining.add(sampler.drawn()).add(sampler.banned()) == Fraction(1)
  expect shares_of(reloaded(sampler)) == shares_of(sampler)
  var lifted = copy sampler
  expect drawable_share(edit sampler) == remaining

  gained = lifted.lift([2, 0]).add(lifted.lift([]))
  expect lifted.banned().add(gained) == sampler.banned()
  expect drawable_share(edit lifted) == remaining.add(gained)
  expect sampler.lift([]) == gained and drawable_share(edit sampler) == gained
  true
}

fn real_contents() -> List<u8> {
  save = varied_sampler().save("")
  unseal(save)?.contents else panic("the save is intact")
}

test "a save with one forged byte is refused or sound" {
  set_time_limit(120s)
  contents = real_contents()
  var loads = 0
  for at, byte in contents {
    for other in [0, 255, byte +% 1, byte -% 1, byte *% 2, byte ^ 32] {
      var forged = copy contents
      forged[at] = other
      if other != byte and expect_sound_or_refused(forged) { loads += 1 }
    }
  }

  expect loads > 20
}

fn forge(edit contents: List<u8>, edit rng: Rng) {
  at = rng.below(contents.size)
  match rng.below(8) {
    0 => _ = contents.remove(at)
    1 => contents.insert(at, u8(rng.below(256)))
    2 => contents.swap(at, rng.below(contents.size))
    else => contents[at] = u8(rng.below(5))
  }
}

test "a save with several forged bytes is refused or sound" {
  set_time_limit(120s)
  contents = real_contents()
  var rng = random.new(1), loads = 0
  for _ in 0..30_000 {
    var forged = copy contents
    for _ in 0..2 + rng.below(3) { forge(edit forged, edit rng) }
    if forged != contents and expect_sound_or_refused(forged) { loads += 1 }
  }

  expect loads > 20
}
