// What it costs to repeat a ban that's in force.
import norepeat { Fraction, Run, Sampler }
import random { Rng }
import ../tests/common { reloaded }
import ./meter { check, check_time, time_of }
import ./procedures { next_draw, packet, ranking }

// Returns how long it took, once it has checked that nothing changed.
fn time_to_repeat(edit sampler: Sampler, prefixes: [List<Int>]) -> Duration {
  save = sampler.save("")
  taken = time_of(
    () => for prefix in prefixes {
      check(sampler.ban(prefix).is_zero(), "0 from a repeat")
      lost = sampler.ban_by_replay(prefix, _ => check(false, "no replay"))
      check(lost.is_zero(), "0 from a repeat by replay")
    }
  )

  check(sampler.save("") == save, "the same save")
  taken
}

pub fn ranking_bans() {
  var sampler = Sampler.new(), rng = random.new(1), prefixes = List<List<Int>>(), zeros = 0
  for _ in 0..3000 {
    draw = next_draw(edit sampler, (edit run) => ranking(50, edit run, edit rng))
    if prefixes.size < 1000 { prefixes.push(draw.path[..3]) }
  }

  making = time_of(() => for prefix in prefixes { zeros += Int(sampler.ban(prefix).is_zero()) })
  check(zeros == 78, "78 bans that return 0")

  var loaded = reloaded(sampler)
  check_time("repeating after a load", time_to_repeat(edit loaded, prefixes), making)
}

pub fn packet_bans() {
  var sampler = Sampler.new(), rng = random.new(1)
  prefixes = List.filled_by(2000, _ => {
    length = rng.below(1500)
    [length] + List.filled_by(length, _ => rng.below(256))
  })

  making = time_of(
    () => for prefix in prefixes {
      _ = sampler.ban_by_replay(prefix, (edit run) => packet(1500, edit run, edit rng))
    }
  )

  check_time("repeating", time_to_repeat(edit sampler, prefixes), making)
  _ = sampler.lift([])
  check(sampler.remaining() == Fraction(1), "everything back")
}

// A procedure of `length` choices. Each offer has a weight of 0, and a total that depends on the
// choices before it. A sure one has only one option with any weight.
data Maze { length: Size, width: Size, sure_after: Size, paths: Size }

fn Maze.random(edit rng: Rng) -> Maze {
  (length, paths) = [(10, 2000), (100, 400), (1000, 40)][rng.below(3)]
  Maze { length, width: [2, 5, 300][rng.below(3)], sure_after: rng.between(4, length), paths }
}

fn Maze.play(self, edit run: Run, edit rng: Rng) {
  var place = 0
  for at in 0..@length {
    weights = [0, 1 + place] + List.filled(if at < @sure_after { @width - 1 } else { 0 }, 500)
    place = (7 * place + run.choose(weights, edit rng)) % 1000
  }
}

// Draws and bans some paths. Returns prefixes whose bans would then change nothing: those that are
// banned, drawn, inside a ban or weightless, and some that may have to be refused.
fn Maze.run_history(self, edit sampler: Sampler, edit rng: Rng) -> List<List<Int>> {
  var prefixes = List<List<Int>>()
  for _ in 0..@paths {
    draw = sampler.draw((edit run) => @play(edit run, edit rng)) else break
    start = draw.path[..rng.between(4, @length) - 1]
    banned = start + [rng.below(2)]
    _ = sampler.ban_by_replay(banned, (edit run) => @play(edit run, edit rng))
    prefixes.append([draw.path, banned, banned + [9, 9], start + [0], start + [-1]])
  }

  prefixes
}

// A ban that changes nothing, whatever the reason, should cost less than the history before it.
pub fn idle_bans() {
  var rng = random.new(1)
  for _ in 0..24 {
    maze = Maze.random(edit rng)
    var sampler = Sampler.new(), prefixes = List<List<Int>>()
    making = time_of(() => prefixes = maze.run_history(edit sampler, edit rng))
    for known in [sampler, reloaded(sampler)] {
      var again = copy known
      taken = time_of(
        () => for prefix in prefixes {
          _ = again.ban(prefix) catch _ { continue }
        }
      )
      check(again.save("") == known.save(""), "the same save")
      check_time("{maze}", taken, making)
    }
  }
}
