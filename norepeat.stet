// Runs a procedure that makes weighted random choices again and again, and never takes the same
// path twice. A *path* is the list of the options that a run took, each counted from 0.
//
//     var sampler = Sampler.new(), rng = random.new(7)
//     while sampler.draw((edit run) => run.choose([6, 3, 1], edit rng)) is some(draw) {
//       Console.print("{draw.path} had {draw.probability}, and {draw.covered} is now covered")
//     }
//
// This file has the public calls. Their workings, and the terms of their claims, are in sampler/.

pub module

part sampler/laws, sampler/recording, sampler/run

import ./numbers/bits
import ./numbers/fraction { difference }
import ./numbers/raffle { Tickets, has_won }
import ./numbers/ratio { fit_in_one, over, parts_trade, rearrange, equal_signs }
import ./saving/envelope { is_intact }
import ./saving/save { State, read_save, write_save }
import ./tree/catalog { Catalog }
import ./tree/choice { Choice, branches_off, is_possible, offers_of, options_of, probability_of }
import ./tree/closing { Closing, a_closing_keeps_out_its_prefix }
import ./tree/lifting { lifted }
import ./tree/node {
  Node, a_ban_keeps_out_its_prefix, lifts_only_undo_bans, prefixes_are_open, runs_are_open,
}
import ./tree/outer_ban { with_outer_ban }
import ./tree/problem
import ./tree/survey { has_paths_under }
import ./tree/trail { choices_of, path_of, steps_match_their_choices }
import ./tree/walk {
  Walk, a_finished_walk_can_be_drawn, a_known_walk_bans_its_path, odds_are_kept,
  runs_follow_or_branch_off,
}

pub trait Bits = bits.Bits
pub type Fraction = fraction.Fraction
pub type Ratio = ratio.Ratio
pub type Problem = problem.Problem
pub type Offer = problem.Offer
pub type Mismatch = problem.Mismatch
pub type LoadProblem = save.LoadProblem
pub type Labels = save.Labels

// Remembers which of one procedure's paths are used up.
pub type Sampler {
  root: Node,
  // The root's. It's kept so that reading it takes no arithmetic, which an importer's claims
  // couldn't suppose to return.
  remaining: Fraction,
  // What's liftable, and also the bans from a save in the first format, which aren't.
  banned_total: Fraction,
  catalog: Catalog = Catalog.new(),
  // For claims, the choices of the last prefix that a draw or a ban closed. A lift closes none, and
  // nor does a ban of a prefix that's used up, so those leave this alone.
  internal readonly last_closed: ProofOnly<List<Choice>> = proof_only([]),
}
  claim @remaining.ratio() == @root.left()

// One run of a procedure, which asks it for each choice. It can't be copied, since the choices
// that were made on a copy wouldn't be part of the path.
pub unique type Run {
  walk: Walk,
  // The options to take, in place of random ones. It's apart from `progress` so that an importer's
  // proof can see that no choice changes it.
  replaying: List<Int>? = none,
  progress: Progress = :under_way,
}
  claim @progress.fits(path_of(@walk.steps), @replaying)

pub data Draw<T> {
  value: T,  // What the procedure returned.
  path: List<Int>,
  probability: Fraction,  // The path's original one, from before anything was drawn or banned.
  covered: Fraction,      // The share of all probability that's used up, including this path's.
}

// Chooses an option, and returns its position in `weights`. One whose weight is 0 is never chosen.
// Once this has failed, the run is over, and every later call fails in the same way.
pub fn Run.choose(edit self, weights: [Int], edit source: any Bits) -> Int fails Problem {
  // The option that's returned is the one that the path records.
  claim if succeeds {
    @choices() == (old self).choices() + [Choice { weights, option: result }]
  }

  // It records the offer that ends a replay too, and no other that fails.
  spec is_recorded = (old self).problem() is none and (succeeds or fails :replay_ended)
  claim @offers() == (old self).offers() + if is_recorded { [weights] } else { [] }

  claim if succeeds { 0 <= result < weights.size and weights[result] > 0 }

  // In a draw, it's the option that holds the one random number that this call drew.
  claim if succeeds and not @is_replay() { has_won((old self).tickets_for(weights, result)) }
  claim if succeeds and not @is_replay() {
    @chance() == (old self).chance().times((old self).tickets_for(weights, result).chance())
  }

  // A draw is stopped by weights that the walk doesn't accept, and by nothing else.
  claim if not @is_replay() {
    succeeds == ((old self).problem() is none and (old @walk).accepts(weights))
  }

  claim if fails reason { @problem() == reason }

  @check_not_stopped()
  option = @next_option(weights, edit source) catch reason {
    @progress = :stopped(reason)
    fail reason
  }

  @check_not_stopped()  // This choice may have ended a replay.
  option
}

pub fn Sampler.new() -> Sampler {
  claim every run: List<Choice> { result.can_draw(run) == is_possible(run) }
  claim every run: List<Choice> { result.can_draw_once_lifted(run, 0) == is_possible(run) }
  claim result.left() == over(1, 1) and result.banned().is_zero()
  claim result.adds_up()

  Sampler { root: :unexplored, remaining: Fraction(1), banned_total: Fraction(0) }
}

// Runs the procedure along a path that's new. Returns none, without running it, if none is left.
// If this fails, whether with a Problem or with the procedure's own failure, nothing is recorded.
pub fn Sampler.draw<T: Owned, E>(
  edit self,
  procedure: fn(edit Run) -> T fails Problem | E,
) -> Draw<T>? fails Problem | E {
  claim (succeeds and result is none) == (old self).remaining().is_zero()
  claim if succeeds and result is some(draw) {
    @has_closed(old self, draw.path, draw.probability, false)
  } else {
    identical(self, old self)
  }

  // The probability is the product of the original shares of the options that were taken.
  claim if succeeds and result is some(draw) {
    draw.path == options_of(@last_closed)
      and draw.probability.ratio() == probability_of(@last_closed)
  }

  claim every choices: List<Choice> {
    if succeeds and result is not none and choices == @last_closed { (old self).can_draw(choices) }
  }

  claim if succeeds and result is some(draw) { draw.covered.ratio() == over(1, 1).minus(@left()) }
  claim identical(@banned_total, old @banned_total)
  claim @liftable_ratio().equals((old self).liftable_ratio())

  var run = Run { walk: try Walk.from(@root, @catalog) }
  value = run.perform(procedure)
  run.walk.check_end()
  proof odds_are_kept(run.walk)
  proof steps_match_their_choices(run.walk.steps)

  walk = (take run.walk).retraced(@root)
  if walk.ahead is not none { fail :swapped_run }
  path = walk.path()
  probability = @close(walk, is_ban: false)
  Draw { value, path, probability, covered: @covered() }
}

// Rules out every path that starts with `prefix`, and returns the probability that this removed,
// which is 0 if none of them remained. It fails with :unexplored if the sampler hasn't yet seen the
// weights of each choice in the prefix.
pub fn Sampler.ban(edit self, prefix: [Int]) -> Fraction fails Problem {
  claim every path: List<Int> {
    if succeeds and prefix.is_prefix_of(path) { not @is_open(path) }
  } by {
    prefixes_are_open(@root, prefix, path)
  }

  claim if succeeds and not result.is_zero() {
    @has_closed(old self, prefix, result, true)
  } else if succeeds {
    @is_as_open_as(old self)
  } else {
    identical(self, old self)
  }

  claim if succeeds {
    @banned_total.ratio().equals((old @banned_total).ratio().plus(result.ratio()))
  }

  claim if succeeds {
    @liftable_ratio().equals((old self).liftable_ratio().plus(result.ratio()))
  }

  // Only a lift of this prefix or of a shorter one undoes it, even if it removed nothing.
  claim if succeeds { @has_banned(old self, prefix) }
  claim if succeeds { @keeps_out(prefix) and @has_no_more_than(old self) } by {
    // This step is kept only for importers, whose proofs may need it.
    a_ban_keeps_out_its_prefix(@root, old @root, prefix)
  }

  // Every run outside the prefix is kept.
  claim every run: List<Choice> {
    if not prefix.is_prefix_of(options_of(run)) { @can_draw(run) == (old self).can_draw(run) }
  }

  // The prefix of a run that can be drawn is only refused if the sampler hasn't seen its weights,
  // so that for all it knows, the run could end sooner.
  claim every run: List<Choice> {
    if fails reason and @can_draw(run) and prefix.is_prefix_of(options_of(run)) {
      reason is :unexplored(after)
        and after.size < prefix.size
        and after.is_prefix_of(prefix)
        and @can_draw(run[..after.size])
    }
  } by {
    runs_are_open(@root, run)

    // So the prefix is open, and an open one is refused for no other reason.
    if prefix.is_prefix_of(options_of(run)) { prefixes_are_open(@root, prefix, options_of(run)) }
  }

  // A walk unfolds each fork on its way, which is only worth it if the ban will take something.
  claim if fails or result.is_zero() { Walk.from never called }

  if not has_paths_under(@root, prefix) { return @ban_used_up(prefix) }
  var walk = Walk.from(@root, @catalog) else panic("a path remains")
  for at, option in prefix {
    invariant identical(walk.root, @root) and path_of(walk.steps) == prefix[..at]

    // It never leaves the choices whose weights the tree has.
    invariant walk.has_only_known_steps()

    walk.follow_known(option)
  }

  prove every run: List<Choice> {
    if @can_draw(run) and not prefix.is_prefix_of(options_of(run)) {
      branches_off(run, choices_of(walk.steps))
    }
  } by {
    runs_follow_or_branch_off(walk, run, 0)
  }

  spec known = walk
  lost = @close_as_banned(walk)
  proof a_known_walk_bans_its_path(known, Closing { node: @root, lost, is_ban: true })
  lost
}

// The same as `ban`, for a prefix that may be unexplored. If it is, this runs the procedure along
// it to learn the weights, and stops it inside the last `choose`, before it enters what's banned.
pub fn Sampler.ban_by_replay<T: Owned, E>(
  edit self,
  prefix: [Int],
  procedure: fn(edit Run) -> T fails Problem | E,
) -> Fraction fails Problem | E {
  claim every path: List<Int> {
    if succeeds and prefix.is_prefix_of(path) { not @is_open(path) }
  }

  claim if fails {
    identical(self, old self)
  } else if result.is_zero() {
    (@is_as_open_as(old self) and @has_banned(old self, prefix))
      or @has_closed_weightless(old self, prefix)
  } else {
    @has_closed(old self, prefix, result, true)
  }

  claim if succeeds {
    @banned_total.ratio().equals((old @banned_total).ratio().plus(result.ratio()))
  }

  claim if succeeds {
    @liftable_ratio().equals((old self).liftable_ratio().plus(result.ratio()))
  }

  claim if succeeds { @keeps_out(prefix) and @has_no_more_than(old self) } by {
    a_closing_keeps_out_its_prefix(
      Closing { node: @root, lost: result, is_ban: not result.is_zero() },
      old @root,
      @last_closed,
      prefix,
    )
  }

  @ban(prefix) catch :unexplored(_) {
    start = Walk.from(@root, @catalog) else panic("an unexplored path remains")
    var run = Run { walk: start, replaying: copy prefix }
    weightless = run.perform_replay(prefix, procedure)
    walk = (take run.walk).retraced(@root)
    if weightless is some(last) { @close_weightless(walk, last) } else { @close_as_banned(walk) }
  }
}

// Undoes every ban that starts with `prefix`, and returns the probability that came back. That's 0
// if there's none, or if the prefix is inside a shorter ban.
pub fn Sampler.lift(edit self, prefix: [Int]) -> Fraction {
  claim @left().equals((old self).left().plus(result.ratio()))
  claim @banned_total.ratio().equals((old @banned_total).ratio().minus(result.ratio()))
  claim @liftable_ratio().equals((old self).liftable_ratio().minus(result.ratio()))
  claim if result.is_zero() { identical(self, old self) }

  // It undoes every ban that starts with the prefix, and no other.
  claim @root.has_lifted(old @root, prefix)

  root = lifted(@root, prefix) else return Fraction(0)
  gained = difference(@root.liftable(), root.liftable())
  proof equal_signs(gained.ratio(), @liftable_ratio().minus(root.liftable_ratio()))
  proof parts_trade(@left(), @liftable_ratio(), root.left(), root.liftable_ratio(), gained.ratio())
  proof rearrange(@left(), gained.ratio(), root.left())
  proof rearrange(@liftable_ratio(), gained.ratio(), root.liftable_ratio())
  @set_root(root)
  @banned_total = difference(@banned_total, gained)
  gained
}

// The probability of the paths that can still be drawn.
pub fn Sampler.remaining(self) -> Fraction {
  claim result.ratio() == @left()

  copy @remaining
}

// The probability of all the others, which have been either drawn or banned.
pub fn Sampler.covered(self) -> Fraction {
  claim result.ratio() == over(1, 1).minus(@left())

  @remaining.complement()
}

// The two parts of what's covered. A path that was drawn before a ban counts only as drawn.
pub fn Sampler.drawn(self) -> Fraction {
  claim result.ratio().equals(over(1, 1).minus(@left().plus(@banned().ratio())))

  @remaining().add(@banned_total).complement()
}

pub fn Sampler.banned(self) -> Fraction { @banned_total }

pub fn Sampler.is_exhausted(self) -> Bool {
  claim result == @remaining().is_zero()
  claim every run: List<Choice> {
    if result { not @can_draw(run) }
  } by {
    runs_are_open(@root, run)
  }

  @root.is_exhausted()
}

// Returns bytes from which `load` can carry on. The label is any text that names the procedure.
pub fn Sampler.save(self, label: Str) -> List<u8> {
  claim is_intact(result)

  write_save(State { root: @root, banned: copy @banned_total }, label)
}

// Makes a sampler that carries on just as the saved one would have. The label has to be exactly the
// one that it was saved under.
pub fn Sampler.load(bytes: [u8], label: Str) -> Sampler fails LoadProblem {
  claim if not is_intact(bytes) { fails :damaged }
  claim if succeeds { result.adds_up() }

  state = read_save(bytes, label)
  Sampler { root: state.root, remaining: state.root.remaining(), banned_total: state.banned }
}
