// The same bits have to give the same draws in every version. These checksums come from the last
// version that had no lifts, so never change them.
import crc
import norepeat { Run, Sampler }
import random { Rng }
import ./common { reloaded }

// Some choices have only one option, but still split the tickets of those above them.
const offers: List<List<Int>> = [[1, 2], [5], [3, 1, 3], [0, 7], [2, 9], [4, 0, 1]]

fn play(seed: Int, edit run: Run, edit rng: Rng) {
  var place = seed
  for _ in 0..7 {
    place = 5 * place + 1 + run.choose(offers[place % offers.size], edit rng)
  }
}

// Bans long prefixes and then shorter ones, many of which have nothing left.
fn history(seed: Int, reloads: Bool) -> Text {
  var sampler = Sampler.new(), rng = random.new(seed), prefix = List<Int>(), log = ""
  for _ in 0..60 {
    if reloads { sampler = reloaded(sampler) }
    if rng.chance(0.3) {
      log.add("{sampler.draw((edit run) => play(seed, edit run, edit rng))?.path else []}")
      continue
    }

    if prefix.size > 3 { _ = prefix.pop() } else { prefix = List.filled_by(7, _ => rng.below(2)) }
    lost = sampler.ban_by_replay(prefix, (edit run) => play(seed, edit run, edit rng)) catch e {
      log.add("{e}")
      continue
    }

    log.add("{lost} {rng.next()}")
  }

  log
}

test "draws and bans get the same answers from the same bits as they always have" {
  reloads = each(false, true)
  var checksum: u64 = 0
  for seed in 0..300 { checksum = crc.crc64(checksum, history(seed, reloads)) }
  expect checksum == 14364780953038805886
}
