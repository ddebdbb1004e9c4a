// Laws about several calls. This file is only here for its proofs, and users can't import it.
import random { Rng }
import ./norepeat { Draw, Fraction, Labels, Problem, Run, Sampler, lifts_only_add_runs }
import ./numbers/ratio { Ratio, a_loss_still_fits, a_trade_still_fits, order_is_kept, over }
import ./saving/envelope { a_changed_byte_shows, a_changed_size_shows }
import ./tree/choice {
  Choice, agree, branches_off, branching_off_is_agreeing, offers_of, options_of, probability_of,
}
import ./tree/node { shortest_lift }

// A function that takes a procedure is proved for the procedures that it's given. This one stands
// for them all, since any run amounts to a list of offers, and each run may be given another.
pub data Script { offers: List<List<Int>>, ignores_problems: Bool, gives_up: Bool }
pub data GaveUp {}

// A run's choices as the procedure saw them, and the product of the chances that their random
// numbers had of picking those options.
data Seen { choices: List<Choice> = [], chance: ProofOnly<Ratio> = proof_only(over(1, 1)) }

fn play(script: Script, edit run: Run, edit rng: Rng) -> Seen {
  claim if succeeds and run.problem() is none and (old run).choices().is_empty() {
    run.choices() == result.choices
  }

  claim if succeeds and not (old run).is_replay() and (old run).choices().is_empty() {
    run.chance() == result.chance
  }

  claim if (old run).problem() is not none { run.problem() == (old run).problem() }
  claim if fails Problem(problem) { run.problem() == problem }
  claim if (old run).offers().is_empty() { run.offers().is_prefix_of(script.offers) }

  var seen = Seen {}
  for at, weights in script.offers {
    // Until it meets a problem, the run has recorded just what the procedure has seen.
    invariant run.problem() is not none or run.choices() == (old run).choices() + seen.choices
    invariant if (old run).offers().is_empty() {
      run.offers().is_prefix_of(script.offers)
        and (run.problem() is not none or run.offers().size == at)
    }

    spec before = run
    option = run.choose(weights, edit rng) catch problem {
      if script.ignores_problems { continue }
      fail problem
    }

    seen.choices.push(Choice { weights, option })
    seen.chance = proof_only(seen.chance.times(before.tickets_for(weights, option).chance()))
  }

  if script.gives_up { fail GaveUp {} }
  seen
}

// A draw's path is the options that `choose` returned, and its probability is the product of their
// shares of the weights that `choose` was given.
pub fn reports_what_was_seen(
  edit sampler: Sampler,
  script: Script,
  edit rng: Rng,
) -> ProofOnly<Bool> {
  claim if succeeds { result }

  draw = sampler.draw((edit run) => play(script, edit run, edit rng)) else return proof_only(true)
  seen = draw.value.choices
  proof_only(
    sampler.last_closed == seen
      and draw.path == options_of(seen)
      and draw.probability.ratio() == probability_of(seen),
  )
}

// The chance of a draw's random numbers leading to its path is the path's original probability,
// divided by all that remained. That divisor is the same for every path, so they keep their odds.
pub fn keeps_the_odds(edit sampler: Sampler, script: Script, edit rng: Rng) -> ProofOnly<Bool> {
  claim if succeeds { result }

  spec remaining = sampler.left()
  draw = sampler.draw((edit run) => play(script, edit run, edit rng)) else return proof_only(true)
  proof_only(draw.value.chance.times(remaining).equals(draw.probability.ratio()))
}

// A draw takes away no other run, unless that one's weights or length contradict what was seen.
pub fn keeps_the_other_runs(
  edit sampler: Sampler,
  script: Script,
  other: List<Choice>,
  edit rng: Rng,
) -> ProofOnly<Bool> {
  claim if succeeds { result }

  spec could_draw = sampler.can_draw(other)
  draw = sampler.draw((edit run) => play(script, edit run, edit rng)) else return proof_only(true)
  proof_only(sampler.can_draw(other) == (could_draw and branches_off(other, draw.value.choices)))
}

// A draw only fails if `choose` stopped the procedure, or if it finished at a place where no open
// path ends.
pub fn accepts_a_sound_run(
  edit sampler: Sampler,
  offers: [List<Int>],
  edit rng: Rng,
) -> ProofOnly<Bool> {
  claim result

  var has_started = false, finished: List<Choice>? = none
  script = Script { offers, ignores_problems: false, gives_up: false }
  _ = sampler.draw((edit run) => {
    has_started = true
    finished = play(script, edit run, edit rng).choices
  }) catch failure {
    choices = finished else return proof_only(has_started)
    return proof_only(failure is Problem(:finished_early(_)) and not sampler.can_draw(choices))
  }

  proof_only(true)
}

// Returns the choices that the procedure saw, if a path was drawn.
fn draw_choices(edit sampler: Sampler, script: Script, edit rng: Rng) -> List<Choice>? {
  claim if result is some(seen) { (old sampler).can_draw(seen) }
  claim if result is some(seen) {
    every run: List<Choice> {
      if sampler.can_draw_once_lifted(run, 0) { branches_off(run, seen) }
    }
  }

  draw = sampler.draw((edit run) => play(script, edit run, edit rng)) catch _ { return none }
  (try draw).value.choices
}

// Whether no run takes this path, whatever is lifted.
spec fn is_spent(sampler: Sampler, path: [Int]) -> Bool {
  every run: List<Choice> {
    options_of(run) != path or not sampler.can_draw_once_lifted(run, 0)
  }
}

// Returns the path that was drawn, if one was.
fn draw_path(edit sampler: Sampler, script: Script, edit rng: Rng) -> List<Int>? {
  claim sampler.has_no_more_than(old sampler)
  claim if result is some(path) {
    path == options_of(sampler.last_closed) and (old sampler).can_draw(sampler.last_closed)
  }

  claim if result is some(path) { is_spent(sampler, path) } by {
    prove every run: List<Choice> {
      if branches_off(run, sampler.last_closed) {
        options_of(run) != options_of(sampler.last_closed)
      }
    } by {
      branching_off_is_agreeing(run, sampler.last_closed)
    }
  }

  draw = sampler.draw((edit run) => play(script, edit run, edit rng)) catch _ { return none }
  (try draw).path
}

// Returns true if the ban succeeded.
fn replay_ban(edit sampler: Sampler, prefix: [Int], script: Script, edit rng: Rng) -> Bool {
  claim sampler.has_no_more_than(old sampler)
  claim if result { sampler.keeps_out(prefix) }

  _ = sampler.ban_by_replay(prefix, (edit run) => play(script, edit run, edit rng)) catch _ {
    return false
  }

  true
}

pub type Action = draw(Script) | ban(List<Int>) | ban_by_replay(List<Int>, Script) | lift(List<Int>)

// Whether an action lifts a ban of this prefix.
fn Action.lifts(self, prefix: [Int]) -> Bool {
  self is :lift(lifted) and prefix.first_items(lifted.size) == lifted
}

// Returns the path that it drew, if it drew one.
fn act(edit sampler: Sampler, action: Action, edit rng: Rng) -> List<Int>? {
  claim every run: List<Choice> {
    if sampler.can_draw_once_lifted(run, 0) { (old sampler).can_draw_once_lifted(run, 0) }
  }

  claim every prefix: List<Int> {
    if (old sampler).keeps_out(prefix) and not action.lifts(prefix) { sampler.keeps_out(prefix) }
  }

  claim if result is some(path) { not is_spent(old sampler, path) } by {
    lifts_only_add_runs(old sampler, sampler.last_closed, 0)
  }

  claim every prefix: List<Int> {
    if result is some(path) and (old sampler).keeps_out(prefix) { not prefix.is_prefix_of(path) }
  } by {
    lifts_only_add_runs(old sampler, sampler.last_closed, prefix.size + 1)
  }

  match action {
    :draw(script) => return draw_path(edit sampler, script, edit rng)
    :ban(prefix) => _ = sampler.ban(prefix) catch _ { return none }
    :ban_by_replay(prefix, script) => _ = replay_ban(edit sampler, prefix, script, edit rng)
    :lift(prefix) => _ = sampler.lift(prefix)
  }

  none
}

// Returns the paths that these actions draw.
fn later_paths(edit sampler: Sampler, actions: [Action], edit rng: Rng) -> List<List<Int>> {
  claim every path in result { not is_spent(old sampler, path) }
  claim every run: List<Choice> {
    if sampler.can_draw_once_lifted(run, 0) { (old sampler).can_draw_once_lifted(run, 0) }
  }

  claim every prefix: List<Int> {
    if (old sampler).keeps_out(prefix) and not actions.any(later => later.lifts(prefix)) {
      every path in result { not prefix.is_prefix_of(path) }
    }
  }

  var paths = List<List<Int>>()
  for action in actions {
    invariant every run: List<Choice> {
      if sampler.can_draw_once_lifted(run, 0) { (old sampler).can_draw_once_lifted(run, 0) }
    }

    invariant every prefix: List<Int> {
      if (old sampler).keeps_out(prefix) and not actions.any(later => later.lifts(prefix)) {
        sampler.keeps_out(prefix) and every path in paths { not prefix.is_prefix_of(path) }
      }
    }

    if act(edit sampler, action, edit rng) is some(path) { paths.push(path) }
  }

  paths
}

// A path that has been drawn is never drawn again, whatever happens later.
pub fn never_repeats(edit sampler: Sampler, first: Script, later: [Action], edit rng: Rng) -> Bool {
  claim result

  path = draw_path(edit sampler, first, edit rng) else return true
  not later_paths(edit sampler, later, edit rng).has(path)
}

// After a ban has succeeded, no path is drawn that starts with its prefix, unless that prefix
// or a shorter one is lifted.
pub fn keeps_a_ban(edit sampler: Sampler, prefix: [Int], later: [Action], edit rng: Rng) -> Bool {
  claim result

  if later.any(action => action.lifts(prefix)) { return true }
  _ = sampler.ban(prefix) catch _ { return true }
  later_paths(edit sampler, later, edit rng).all(path => path.first_items(prefix.size) != prefix)
}

// The same goes for a ban by replay.
pub fn keeps_a_replayed_ban(
  edit sampler: Sampler,
  prefix: [Int],
  script: Script,
  later: [Action],
  edit rng: Rng,
) -> Bool {
  claim result

  if later.any(action => action.lifts(prefix)) { return true }
  if not replay_ban(edit sampler, prefix, script, edit rng) { return true }
  later_paths(edit sampler, later, edit rng).all(path => path.first_items(prefix.size) != prefix)
}

// A lift takes no run away, and brings none back from outside its prefix.
pub fn a_lift_keeps_the_other_runs(
  edit sampler: Sampler,
  prefix: [Int],
  other: List<Choice>,
) -> ProofOnly<Bool> {
  claim result

  spec before = sampler
  _ = sampler.lift(prefix)
  proof lifts_only_add_runs(before, other, shortest_lift(other, other.size + 1, prefix))
  proof lifts_only_add_runs(sampler, other, other.size + 1)
  proof_only(
    if prefix.is_prefix_of(options_of(other)) {
      sampler.can_draw(other) or not before.can_draw(other)
    } else {
      sampler.can_draw(other) == before.can_draw(other)
    }
  )
}

// A lift of a ban's prefix, or of the start of it, brings back every run that the ban took.
pub fn a_lift_undoes_a_ban(
  edit sampler: Sampler,
  prefix: [Int],
  lifted: [Int],
  other: List<Choice>,
) -> ProofOnly<Bool> {
  claim if succeeds and lifted.is_prefix_of(prefix) and (old sampler).can_draw(other) { result }

  spec depth = shortest_lift(other, other.size + 1, lifted)
  proof lifts_only_add_runs(sampler, other, depth)
  _ = sampler.ban(prefix)
  _ = sampler.lift(lifted)
  proof lifts_only_add_runs(sampler, other, other.size + 1)
  proof_only(sampler.can_draw(other))
}

// The same goes for a ban by replay, apart from runs that contradict what the procedure offered.
pub fn a_lift_undoes_a_replayed_ban(
  edit sampler: Sampler,
  prefix: [Int],
  script: Script,
  lifted: [Int],
  other: List<Choice>,
  edit rng: Rng,
) -> ProofOnly<Bool> {
  claim if succeeds and lifted.is_prefix_of(prefix) and (old sampler).can_draw(other) { result }

  spec depth = shortest_lift(other, other.size + 1, lifted)
  proof lifts_only_add_runs(sampler, other, depth)
  lost = sampler.ban_by_replay(prefix, (edit run) => play(script, edit run, edit rng))
  spec was_taken = not lost.is_zero() and sampler.last_closed.is_prefix_of(other)
  prove if was_taken { prefix.is_prefix_of(options_of(other)) }
  _ = sampler.lift(lifted)
  proof lifts_only_add_runs(sampler, other, other.size + 1)
  proof_only(not was_taken or sampler.can_draw(other))
}

// If two draws both succeed, they had the same weights after the same choices, whatever came
// between.
pub fn weights_never_change(
  edit sampler: Sampler,
  first: Script,
  between: [Action],
  second: Script,
  edit rng: Rng,
) -> ProofOnly<Bool> {
  claim result

  earlier = draw_choices(edit sampler, first, edit rng) else return proof_only(true)
  _ = later_paths(edit sampler, between, edit rng)
  spec before = sampler
  later = draw_choices(edit sampler, second, edit rng) else return proof_only(true)
  proof lifts_only_add_runs(before, later, 0)
  proof branching_off_is_agreeing(later, earlier)
  proof_only(agree(later, earlier))
}

// A draw fails with the first problem that `choose` met, whatever the procedure does after that.
pub fn reports_a_problem(
  edit sampler: Sampler,
  offers: [List<Int>],
  afterward: Script,
  edit rng: Rng,
) -> Bool {
  claim result

  var met: Problem? = none
  script = Script { offers, ignores_problems: false, gives_up: false }
  _ = sampler.draw((edit run) => {
    _ = play(script, edit run, edit rng) catch Problem(problem) {
      met = problem
      _ = play(afterward, edit run, edit rng)
    }
  }) catch failure {
    return met is none or (failure is Problem(problem) and met == problem)
  }

  met is none
}

// The same goes for a replay, apart from the problem that only tells the procedure to stop.
pub fn a_replay_reports_a_problem(
  edit sampler: Sampler,
  prefix: [Int],
  offers: [List<Int>],
  afterward: Script,
  edit rng: Rng,
) -> Bool {
  claim result

  var met: Problem? = none
  script = Script { offers, ignores_problems: false, gives_up: false }
  _ = sampler.ban_by_replay(prefix, (edit run) => {
    _ = play(script, edit run, edit rng) catch Problem(problem) {
      if problem is not :replay_ended { met = problem }
      _ = play(afterward, edit run, edit rng)
    }
  }) catch failure {
    return met is none or (failure is Problem(problem) and met == problem)
  }

  met is none
}

// A ban by replay takes away no run outside its prefix, unless that run's weights or length
// contradict what the procedure offered.
pub fn a_replay_keeps_the_other_runs(
  edit sampler: Sampler,
  prefix: [Int],
  script: Script,
  other: List<Choice>,
  edit rng: Rng,
) -> ProofOnly<Bool> {
  claim if succeeds { result }

  spec could_draw = sampler.can_draw(other)
  var was_replayed = false
  _ = sampler.ban_by_replay(prefix, (edit run) => {
    was_replayed = true
    play(script, edit run, edit rng)
  })

  if not was_replayed {
    return proof_only(
      prefix.is_prefix_of(options_of(other)) or sampler.can_draw(other) == could_draw
    )
  }

  proof_only(
    offers_of(sampler.last_closed).is_prefix_of(script.offers)
      and options_of(sampler.last_closed).is_prefix_of(prefix)
      and sampler.can_draw(other) == (could_draw and branches_off(other, sampler.last_closed)),
  )
}

// A procedure can also swap its Run for another sampler's. `stranger` may be any Run at all, so
// these two cover whatever a procedure can do to its own.
pub fn a_draw_trusts_no_run(edit sampler: Sampler, edit stranger: Run) -> Draw<()>? {
  // The path is new, it's now closed, and no other has come back.
  claim if succeeds and result is some(draw) {
    (old sampler).is_open(draw.path) and not sampler.is_open(draw.path)
  }

  claim every path: List<Int> {
    if sampler.is_open(path) { (old sampler).is_open(path) }
  }

  claim if succeeds and result is some(draw) {
    sampler.left().equals((old sampler).left().minus(draw.probability.ratio()))
  }

  sampler.draw((edit run) => swap(edit run, edit stranger))
}

pub fn a_replay_trusts_no_run(
  edit sampler: Sampler,
  prefix: [Int],
  edit stranger: Run,
) -> Fraction {
  // The prefix is closed, and no path has come back.
  claim every path: List<Int> {
    if sampler.is_open(path) {
      (old sampler).is_open(path) and (fails or not prefix.is_prefix_of(path))
    }
  }

  claim if succeeds {
    sampler.left().equals((old sampler).left().minus(result.ratio()))
  }

  sampler.ban_by_replay(prefix, (edit run) => swap(edit run, edit stranger))
}

// A save is refused as damaged if any one byte is changed, if it's cut short, or if it's added to.
pub fn refuses_a_changed_save(saved: Sampler, labels: Labels, at: Size, byte: u8) -> Bool {
  claim result

  var save = saved.save(labels.saved)
  if at >= save.size or save[at] == byte { return true }
  proof a_changed_byte_shows(save, at, byte)
  save[at] = byte
  is_damaged(save, labels.expected)
}

pub fn refuses_a_shorter_save(saved: Sampler, labels: Labels, size: Size) -> Bool {
  claim result

  save = saved.save(labels.saved)
  if size >= save.size { return true }
  is_damaged(save[..size], labels.expected)
}

pub fn refuses_a_longer_save(saved: Sampler, labels: Labels, more: [u8]) -> Bool {
  claim result

  if more.is_empty() { return true }
  save = saved.save(labels.saved)

  // A save gives its own size, so the longer bytes can't be intact too.
  proof a_changed_size_shows(save, save + more)
  is_damaged(save + more, labels.expected)
}

fn is_damaged(bytes: [u8], label: Str) -> Bool {
  _ = Sampler.load(bytes, label) catch problem { return problem is :damaged }
  false
}

// A save loads under its own label, and under no other. The loaded sampler has the same shares, and
// just the same paths are open in it, with the same weights, before or after any lift.
pub fn a_save_forgets_nothing(saved: Sampler, labels: Labels) -> ProofOnly<Bool> {
  claim if saved.adds_up() { result }

  loaded = Sampler.load(saved.save(labels.saved), labels.expected) catch problem {
    return proof_only(labels.saved != labels.expected and problem == :wrong_label(labels))
  }

  proof likeness_forgets_nothing(loaded, saved)
  proof_only(labels.saved == labels.expected and remembers(loaded, saved))
}

spec fn remembers(loaded: Sampler, saved: Sampler) -> Bool {
  opaque

  loaded.left().equals(saved.left())
    and loaded.banned().ratio() == saved.banned().ratio()
    and loaded.liftable_ratio().equals(saved.liftable_ratio())
    and (every path: List<Int> { loaded.is_open(path) == saved.is_open(path) })
    and (every run: List<Choice> { loaded.can_draw(run) == saved.can_draw(run) })
    and every run: List<Choice> {
      every depth: Size {
        loaded.can_draw_once_lifted(run, depth) == saved.can_draw_once_lifted(run, depth)
      }
    }
}

proof fn likeness_forgets_nothing(loaded: Sampler, saved: Sampler) {
  claim if loaded.is_like(saved) { remembers(loaded, saved) }
}

// That law covers every sampler, since a new or a loaded one adds up, and no action changes that.
pub fn keeps_adding_up(edit sampler: Sampler, action: Action, edit rng: Rng) {
  claim if (old sampler).adds_up() { sampler.adds_up() }

  spec (left, banned) = (sampler.left(), sampler.banned().ratio())
  spec liftable = sampler.liftable_ratio()
  lost = match action {
    :draw(script) =>
      sampler.draw((edit run) => play(script, edit run, edit rng))?.probability else return
    :ban(prefix) => sampler.ban(prefix)
    :ban_by_replay(prefix, script) =>
      sampler.ban_by_replay(prefix, (edit run) => play(script, edit run, edit rng))
    :lift(prefix) => return lift_and_add_up(edit sampler, prefix)
  }

  proof a_loss_still_fits(left, banned, lost.ratio(), sampler.left(), sampler.banned().ratio())

  spec change = if action is :draw(_) { over(0, 1) } else { lost.ratio() }
  proof order_is_kept(liftable, banned, change, sampler.liftable_ratio(), sampler.banned().ratio())
}

fn lift_and_add_up(edit sampler: Sampler, prefix: [Int]) {
  claim if (old sampler).adds_up() { sampler.adds_up() }

  spec (left, banned, liftable) =
    (sampler.left(), sampler.banned().ratio(), sampler.liftable_ratio())
  gained = sampler.lift(prefix)
  proof a_trade_still_fits(left, banned, gained.ratio(), sampler.left(), sampler.banned().ratio())

  spec change = over(-gained.ratio().top, gained.ratio().bottom)
  proof order_is_kept(liftable, banned, change, sampler.liftable_ratio(), sampler.banned().ratio())
}
