// The same history has to give the same answers and the same saves, however a choice is stored.
// These checksums come from the last version that kept a number for every option, so never change
// them.
import crc
import norepeat { Run, Sampler }
import random { Rng }
import ./common { reloaded }

// Each seed has its own widths, from 1 to 300, and its own mix of equal, lopsided and 0 weights.
fn offers_of(edit rng: Rng) -> List<List<Int>> {
  List.filled_by(5, _ => {
    (width, largest) = (1 + rng.below([1, 4, 20, 300][rng.below(4)]), [1, 9, 1 << 62][rng.below(3)])
    var weights = List.filled_by(width, _ => rng.between(0, largest) >> (20 * rng.below(2)))
    weights[rng.below(width)] = largest
    weights
  })
}

fn play(offers: [List<Int>], edit run: Run, edit rng: Rng) {
  var place = 0
  for _ in 0..4 {
    place = 3 * place + 1 + run.choose(offers[place % offers.size], edit rng)
    if place % 7 == 0 { return }
  }
}

// The start of an earlier prefix, and perhaps some more options.
fn prefix_like(earlier: [List<Int>], edit rng: Rng) -> List<Int> {
  start = earlier[rng.below(earlier.size)].first_items(1 + rng.below(4))
  start + List.filled_by(rng.below(3) * rng.below(2), _ => rng.below([2, 20, 300][rng.below(3)]))
}

fn history(seed: Int, reloads: Bool) -> u64 {
  var sampler = Sampler.new(), rng = random.new(seed), checksum: u64 = 0
  var earlier: List<List<Int>> = [[0]]
  offers = offers_of(edit rng)
  for _ in 0..150 {
    if reloads { sampler = reloaded(sampler) }
    var prefix = prefix_like(earlier, edit rng)
    answer = match rng.below(6) {
      0 => "{sampler.ban(prefix)}"
      1 => "{sampler.ban_by_replay(prefix, (edit run) => play(offers, edit run, edit rng))}"
      2 => "{sampler.lift(prefix.first_items(rng.below(5)))}"
      else => {
        prefix = sampler.draw((edit run) => play(offers, edit run, edit rng))?.path else [0]
        "{prefix} {sampler.remaining().denominator()}"
      }
    } catch problem {
      "{problem}"
    }

    earlier.push(prefix)
    checksum = crc.crc64(crc.crc64(checksum, "{answer} {rng.next()}"), sampler.save(""))
  }

  checksum
}

test "choices of any width give the same answers and saves as they always have" {
  set_time_limit(120s)
  reloads = each(false, true)
  var checksum: u64 = 0
  for seed in 0..40 {
    checksum = crc.crc64(checksum, history(seed, reloads).be_bytes())
  }

  expect checksum == 17696215443155742614
}
