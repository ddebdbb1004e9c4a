// What it costs to repeat a ban that's in force.
import norepeat { Fraction, Sampler }
import random
import ./meter { check, check_time, time_of }
import ./procedures { next_draw, packet, ranking, reloaded }

// Returns how long it took, once it has checked that nothing changed.
fn time_to_repeat(edit sampler: Sampler, prefixes: [List<Int>]) -> Duration {
  save = sampler.save("")
  taken = time_of(
    () => for prefix in prefixes {
      check(sampler.ban(prefix).is_zero(), "0 from a repeat")
      lost = sampler.ban_by_replay(prefix, _ => check(false, "no replay"))
      check(lost.is_zero(), "0 from a repeat by replay")
    }
  )

  check(sampler.save("") == save, "the same save")
  taken
}

pub fn ranking_bans() {
  var sampler = Sampler.new(), rng = random.new(1), prefixes = List<List<Int>>(), zeros = 0
  for _ in 0..3000 {
    draw = next_draw(edit sampler, (edit run) => ranking(50, edit run, edit rng))
    if prefixes.size < 1000 { prefixes.push(draw.path[..3]) }
  }

  making = time_of(() => for prefix in prefixes { zeros += Int(sampler.ban(prefix).is_zero()) })
  check(zeros == 78, "78 bans that return 0")

  var loaded = reloaded(sampler)
  check_time("repeating after a load", time_to_repeat(edit loaded, prefixes), making)
}

pub fn packet_bans() {
  var sampler = Sampler.new(), rng = random.new(1)
  prefixes = List.filled_by(2000, _ => {
    length = rng.below(1500)
    [length] + List.filled_by(length, _ => rng.below(256))
  })

  making = time_of(
    () => for prefix in prefixes {
      _ = sampler.ban_by_replay(prefix, (edit run) => packet(1500, edit run, edit rng))
    }
  )

  check_time("repeating", time_to_repeat(edit sampler, prefixes), making)
  _ = sampler.lift([])
  check(sampler.remaining() == Fraction(1), "everything back")
}
