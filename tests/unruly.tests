// Compares the sampler with a ledger of offers and closed prefixes, for procedures that may change
// their weights or fail in any run. The ledger predicts each result and each problem exactly. These
// procedures are too large for model.tests, which tries every pattern of bits.
import norepeat { Fraction, Mismatch, Offer, Problem, Run, Sampler }
import random { Rng }
import ./common { reloaded }

// A procedure makes up to six choices. Each total divides 60, so that every probability is a whole
// number of parts.
const max_choices = 6
const all_parts = Int(60).pow(max_choices)

const offers: List<List<Int>> = [
  [1, 1],
  [1, 2, 3, 4],
  [0, 3, 0, 1, 1],
  [2, 2],
  [5],
  [1, 0],
  [9, 1, 1, 0, 2, 3, 4],
  [4, 3, 2, 1],
]

const bad_offers: List<List<Int>> = [[], [0, 0], [3, -1]]

type OfferId = Int where 0 <= it < 8
type BadOfferId = Int where 0 <= it < 3
type Depth = Int where 0 <= it <= max_choices
type Move = offer(OfferId) | offer_badly(BadOfferId) | finish | give_up

// What the procedure usually does. Paths share the places, and some end early.
data Program { places: [OfferId; 11], depth: Depth }

// What one run does instead, after `depth` choices.
data Lapse { depth: Depth, move: Move, hides_problems: Bool }
data Procedure { program: Program, lapse: Lapse? }
data GaveUp {}

fn Procedure.move_after(self, path: [Int]) -> Move {
  if path.size == max_choices { return :finish }
  if @lapse is some(lapse) and lapse.depth == path.size { return lapse.move }
  var place = 0
  for option in path { place = (7 * place + 1 + option) % 11 }
  if path.size > @program.depth or place > 8 { :finish } else { :offer(@program.places[place]) }
}

// Keeps the options that it gets in `path`, even if it then fails.
fn Procedure.play(self, edit path: List<Int>, edit run: Run, edit rng: Rng) {
  loop {
    weights = match @move_after(path) {
      :offer(id) => offers[id]
      :offer_badly(id) => bad_offers[id]
      :finish => return
      :give_up => fail GaveUp {}
    }

    option = run.choose(weights, edit rng) catch problem {
      if @lapse?.hides_problems == true { return }
      fail problem
    }

    path.push(option)
  }
}

type Outcome = moved(Fraction) | exhausted | refused(Problem) | gave_up

data Ledger {
  known: Map<List<Int>, List<Int>> = Map(),  // The weights that were offered after each path.
  paths: List<List<Int>> = [],               // Those that were drawn.
  bans: List<List<Int>> = [],                // Those that were accepted, and haven't been lifted.
  history: List<List<Int>> = [],             // All that were ever closed, to make prefixes from.
  drawn: Int = 0,
  banned: Int = 0,
}

// The parts that remain under a path whose weights are all known.
fn Ledger.left(self, path: [Int]) -> Int {
  if @paths.has(path) or @bans.any(prefix => path.first_items(prefix.size) == prefix) { return 0 }
  if @known.get(path) is some(weights) {
    return List.filled_by(weights.size, option => @left(path + [option])).sum()
  }

  var parts = all_parts
  for at, option in path {
    weights = @known.get(path[..at]) else panic("the weights are known")
    parts = parts * weights[option] / weights.sum()
  }

  parts
}

// Returns the weights that the procedure offers after `path`, or none if it finishes there. Fails
// with the outcome if the run is stopped there.
fn Ledger.judge(self, procedure: Procedure, path: [Int]) -> List<Int>? fails Outcome {
  offered = match procedure.move_after(path) {
    :offer(id) => offers[id]
    :offer_badly(id) => bad_offers[id]
    :give_up => fail :gave_up
    :finish => {
      weights = try @known.get(path)
      fail :refused(:finished_early(Offer { after: path, weights }))
    }
  }

  if @known.get(path) is some(expected) and expected != offered {
    fail :refused(:different_weights(Mismatch { after: path, expected, offered }))
  }

  if bad_offers.has(offered) {
    fail :refused(:bad_weights(Offer { after: path, weights: offered }))
  }

  offered
}

// Follows a run that was given the options in `path`.
fn Ledger.draw(edit self, procedure: Procedure, path: [Int]) -> Int fails Outcome {
  if @left([]) == 0 { fail :exhausted }
  for at, option in path {
    weights = (@judge(procedure, path[..at]) catch _ { none }) else panic("{path} went too far")
    @known[path[..at]] = weights
    expect @left(path[..at] + [option]) > 0
  }

  unanswered = @judge(procedure, path)
  expect unanswered is none
  parts = @left(path)
  @paths.push(path)
  @history.push(path)
  @drawn += parts
  parts
}

fn Ledger.ban(edit self, prefix: [Int]) -> Int fails Outcome {
  for at, option in prefix {
    if @left(prefix[..at]) == 0 {
      @bans.push(prefix)
      return 0
    }

    weights = @known.get(prefix[..at]) else fail :refused(:unexplored(prefix[..at]))
    if weights.get(option) is none { fail :refused(:no_such_choice(prefix[..at + 1])) }
  }

  parts = @left(prefix)
  @bans.push(prefix)
  @history.push(prefix)
  @banned += parts
  parts
}

fn Ledger.lift(edit self, prefix: [Int]) -> Int {
  before = @left([])
  @bans.retain(ban => ban.first_items(prefix.size) != prefix)
  parts = @left([]) - before
  @banned -= parts
  parts
}

fn Ledger.ban_by_replay(edit self, procedure: Procedure, prefix: [Int]) -> Int fails Outcome {
  @ban(prefix) catch :refused(:unexplored(_)) {
    for at, option in prefix {
      weights =
        @judge(procedure, prefix[..at]) else fail :refused(:no_such_choice(prefix[..at + 1]))
      @known[prefix[..at]] = weights
      if (weights.get(option) else 0) == 0 { break }
    }

    @ban(prefix)
  }
}

// A prefix starts like one that was closed earlier, so that it often reaches deep into the tree.
type Option = Int where -1 <= it <= 7
type FewOptions = List<Option> where it.size <= 3
data Prefix { earlier: u8, shared: Depth, rest: FewOptions }

fn Ledger.spell(self, prefix: Prefix) -> List<Int> {
  rest = prefix.rest.map(option => Int(option))
  if @history.is_empty() { return rest }
  @history[Int(prefix.earlier) % @history.size].first_items(prefix.shared) + rest
}

type Action = draw(Lapse?) | ban(Prefix) | ban_by_replay(Prefix, Lapse?) | lift(Prefix)
type Actions = List<Action> where it.size <= 30

data Pair { program: Program, rng: Rng, sampler: Sampler, ledger: Ledger = Ledger {} }

fn Pair.act(edit self, action: Action) {
  var path = List<Int>()
  outcome = @ask_sampler(action, edit path) catch failure {
    match failure {
      Problem(problem) => Outcome.refused(problem)
      GaveUp(_) => Outcome.gave_up
    }
  }

  expect outcome == (@ask_ledger(action, path) catch stopped { stopped })
  expect @sampler.remaining() == Fraction(@ledger.left([]), all_parts)
  expect @sampler.covered() == Fraction(@ledger.drawn + @ledger.banned, all_parts)
  expect @sampler.drawn() == Fraction(@ledger.drawn, all_parts)
  expect @sampler.banned() == Fraction(@ledger.banned, all_parts)
  expect @sampler.is_exhausted() == (@ledger.left([]) == 0)
}

fn Pair.ask_sampler(edit self, action: Action, edit path: List<Int>) -> Outcome {
  match action {
    :draw(lapse) => {
      procedure = Procedure { program: @program, lapse }
      draw = @sampler.draw((edit run) => procedure.play(edit path, edit run, edit @rng))
        else return :exhausted
      expect draw.path == path and draw.covered == @sampler.covered()
      :moved(draw.probability)
    }
    :ban(prefix) => :moved(@sampler.ban(@ledger.spell(prefix)))
    :lift(prefix) => :moved(@sampler.lift(@ledger.spell(prefix)))
    :ban_by_replay(prefix, lapse) => {
      procedure = Procedure { program: @program, lapse }
      :moved(
        @sampler.ban_by_replay(
          @ledger.spell(prefix),
          (edit run) => procedure.play(edit path, edit run, edit @rng),
        )
      )
    }
  }
}

// This works on a copy, since an action that fails is forgotten.
fn Pair.ask_ledger(edit self, action: Action, path: [Int]) -> Outcome fails Outcome {
  var next = copy @ledger
  parts = match action {
    :draw(lapse) => next.draw(Procedure { program: @program, lapse }, path)
    :ban(prefix) => next.ban(@ledger.spell(prefix))
    :lift(prefix) => next.lift(@ledger.spell(prefix))
    :ban_by_replay(prefix, lapse) =>
      next.ban_by_replay(Procedure { program: @program, lapse }, @ledger.spell(prefix))
  }

  @ledger = next
  :moved(Fraction(parts, all_parts))
}

test "draws, bans, lifts and lapses agree with the ledger" (
  program: Program,
  actions: Actions,
  seed: Int,
) {
  var pair = Pair { program, rng: random.new(seed), sampler: Sampler.new() }
  for action in actions { pair.act(action) }
  for _ in 0..10 { pair.act(:draw(none)) }
}

fn random_action(edit rng: Rng, with_lifts: Bool) -> Action {
  // These are the start of an earlier prefix, so that bans are often inside each other.
  if with_lifts and rng.chance(0.4) {
    start = Prefix { earlier: u8(rng.below(256)), shared: rng.below(7), rest: [] }
    return if rng.chance(0.6) { :lift(start) } else { :ban(start) }
  }

  moves = [Move.offer(rng.below(8)), :offer_badly(rng.below(3)), :finish, :give_up]
  lapse = Lapse { depth: rng.below(6), move: moves[rng.below(4)], hides_problems: rng.chance(0.5) }
  maybe_lapse: Lapse? = if rng.chance(0.4) { lapse } else { none }
  rest = List.filled_by(rng.between(1, 3), _ => Option(min(rng.below(6), rng.below(6))))
  prefix = Prefix { earlier: u8(rng.below(256)), shared: rng.below(6), rest }
  [Action.draw(maybe_lapse), :ban(prefix), :ban_by_replay(prefix, maybe_lapse)][rng.below(3)]
}

// Generated histories are short, and often ban everything early.
test "long histories agree with the ledger" {
  set_time_limit(120s)
  var rng = random.new(each(0..60))
  var program = Program { places: [0; 11], depth: rng.below(6) }
  for edit place in program.places { place = rng.below(8) }

  var pair = Pair { program, rng: random.new(1), sampler: Sampler.new() }
  with_lifts = each(false, true)
  for _ in 0..120 { pair.act(random_action(edit rng, with_lifts)) }
}

// Both samplers have to agree with their ledgers, and to get the same paths from the same bits.
fn act_alike(edit kept: Pair, edit saved: Pair, action: Action, reloads: Bool) {
  if reloads { saved.sampler = reloaded(saved.sampler) }
  kept.act(action)
  saved.act(action)
  expect saved.ledger == kept.ledger and saved.rng.next() == kept.rng.next()
  expect saved.sampler.save("") == kept.sampler.save("")
}

test "saving and loading between actions changes nothing" (
  program: Program,
  actions: Actions,
  reloads: [Bool; 40],
  seed: Int,
) {
  var kept = Pair { program, rng: random.new(seed), sampler: Sampler.new() }, saved = copy kept
  for at, action in actions + List.filled(10, Action.draw(none)) {
    act_alike(edit kept, edit saved, action, reloads[at])
  }
}

test "saving and loading during a long history changes nothing" {
  set_time_limit(120s)
  var rng = random.new(each(100..140))
  var program = Program { places: [0; 11], depth: rng.below(6) }
  for edit place in program.places { place = rng.below(8) }

  var kept = Pair { program, rng: random.new(1), sampler: Sampler.new() }, saved = copy kept
  with_lifts = each(false, true)
  for _ in 0..120 {
    act_alike(edit kept, edit saved, random_action(edit rng, with_lifts), rng.chance(0.3))
  }
}
