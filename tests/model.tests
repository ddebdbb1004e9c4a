// Compares the sampler with a plain list of all of a generated procedure's paths.
import norepeat { Bits, Fraction, Run, Sampler }
import random

// A procedure makes up to three choices. Each total divides 12, so that every probability is a
// whole number of parts.
const all_parts = 12 * 12 * 12
const offers: List<List<Int>> = [[1, 1], [1, 2], [3, 1], [1, 2, 3], [1, 0, 1], [0, 4], [2], []]

type OfferId = Int where 0 <= it < 8
type Option = Int where 0 <= it < 3
type Prefix = List<Option> where 1 <= it.size <= 3
type ShortPrefix = List<Option> where it.size <= 3

// The offer at each place in a tree that's numbered row by row. An empty offer ends the run.
data Program { places: [OfferId; 13] }

fn Program.offer_after(self, path: [Int]) -> List<Int> {
  var place = 0
  for option in path { place = 3 * place + 1 + option }
  if path.size < 3 { offers[@places[place]] } else { [] }
}

fn Program.play(self, edit run: Run, edit source: any Bits) -> List<Int> {
  var path = List<Int>()
  while not @offer_after(path).is_empty() { path.push(run.choose(@offer_after(path), edit source)) }
  path
}

data Leaf { path: List<Int>, parts: Int }

fn Program.leaves(self, path: [Int], parts: Int) -> List<Leaf> {
  weights = @offer_after(path)
  if weights.is_empty() { return [Leaf { path, parts }] }
  var found = List<Leaf>()
  for option, weight in weights {
    found.append(@leaves(path + [option], parts * weight / weights.sum()))
  }

  found
}

fn Leaf.is_under(self, prefix: [Int]) -> Bool { @path.first_items(prefix.size) == prefix }

fn parts_under(leaves: [Leaf], prefix: [Int]) -> Int {
  leaves.filter(leaf => leaf.is_under(prefix)).sum(leaf => leaf.parts)
}

type Action = draw | ban(Prefix) | lift(ShortPrefix)
type Actions = List<Action> where it.size <= 10

// A sampler, beside the paths that it should have left.
data Pair {
  program: Program,
  sampler: Sampler,
  left: List<Leaf>,
  bans: List<List<Int>> = [],
  held_back: List<Leaf> = [],  // The paths that those cover, and that haven't been drawn.
  drawn: Int = 0,
  banned: Int = 0,
}

fn Pair.new(program: Program) -> Pair {
  left = program.leaves([], all_parts).filter(leaf => leaf.parts > 0)
  Pair { program, sampler: Sampler.new(), left }
}

fn Pair.act(edit self, action: Action, edit rng: random.Rng) {
  match action {
    :draw => @draw(edit rng)
    :ban(prefix) => @ban(prefix.map(option => Int(option)), edit rng)
    :lift(prefix) => @lift(prefix.map(option => Int(option)))
  }

  expect @sampler.remaining() == Fraction(parts_under(@left, []), all_parts)
  expect @sampler.drawn() == Fraction(@drawn, all_parts)
  expect @sampler.banned() == Fraction(@banned, all_parts)
  expect @sampler.is_exhausted() == @left.is_empty()
}

fn Pair.draw(edit self, edit rng: random.Rng) {
  outcome = @sampler.draw((edit run) => @program.play(edit run, edit rng))
  expect (outcome is none) == @left.is_empty()
  draw = outcome else return

  at = @left.find_where(leaf => leaf.path == draw.path) else panic("{draw.path} wasn't left")
  parts = @left.remove(at).parts
  @drawn += parts
  expect draw.value == draw.path and draw.probability == Fraction(parts, all_parts)
  expect draw.covered == Fraction(@drawn + @banned, all_parts)
}

fn Pair.ban(edit self, prefix: [Int], edit rng: random.Rng) {
  lost = @sampler.ban_by_replay(
    prefix,
    (edit run) => @program.play(edit run, edit rng),
  ) catch :no_such_choice(_) {
    expect not @program.leaves([], all_parts).any(leaf => leaf.is_under(prefix))
    return
  }

  expect lost == Fraction(parts_under(@left, prefix), all_parts)
  @banned += parts_under(@left, prefix)
  @bans.push(prefix)
  @held_back.append(@left.filter(leaf => leaf.is_under(prefix)))
  @left.retain(leaf => not leaf.is_under(prefix))
}

fn Pair.lift(edit self, prefix: [Int]) {
  @bans.retain(ban => ban.first_items(prefix.size) != prefix)
  back = @held_back.filter(leaf => not @bans.any(ban => leaf.is_under(ban)))
  expect @sampler.lift(prefix) == Fraction(parts_under(back, []), all_parts)
  @banned -= parts_under(back, [])
  @held_back.retain(leaf => not back.has(leaf))
  @left.append(back)
}

test "draws, bans and lifts agree with the list" (program: Program, actions: Actions, seed: Int) {
  var pair = Pair(program), rng = random.new(seed)
  for action in actions { pair.act(action, edit rng) }
  for _ in 0..=pair.left.size { pair.act(:draw, edit rng) }
  pair.act(:lift([]), edit rng)
  for _ in 0..=pair.left.size { pair.act(:draw, edit rng) }
  expect pair.sampler.drawn() == Fraction(1)
}

// Gives one chosen word, and counts how many it's asked for.
data OneWord { word: u64, calls: Int = 0 }

OneWord is Bits {
  fn next_bits(edit self) -> u64 {
    @calls += 1
    if @calls == 1 { @word } else { 0 }
  }
}

// The option that a word picked, or none if the sampler asked for another word.
data Picked { option: Int? }

// Makes a choice with each word, and then fails so that the sampler doesn't change.
fn Pair.probe(edit self, words: [u64]) -> Int? {
  _ = @sampler.draw((edit run) => {
    var path = List<Int>()
    for word in words {
      var source = OneWord { word }
      option = run.choose(@program.offer_after(path), edit source)
      path.push(option)
      if path.size == words.size {
        fail Picked { option: if source.calls <= 1 { option } else { none } }
      }
    }
  }) catch Picked(picked) {
    return picked.option
  }

  panic("a probe always fails")
}

// Tries every pattern of ten bits, which is as many as these procedures need, at the choice that
// `words` lead to and at each one below it.
fn Pair.check_odds(edit self, path: [Int], words: [u64]) {
  if @program.offer_after(path).is_empty() { return }
  picks = List.filled_by(1024, word => @probe(words + [u64(word)]))
  accepted = picks.count(pick => pick is not none)
  expect accepted >= 512
  for option in 0..3 {
    expect picks.count(pick => pick == option) * parts_under(@left, path)
      == accepted * parts_under(@left, path + [option])
    if picks.find(option) is some(word) { @check_odds(path + [option], words + [u64(word)]) }
  }
}

type FewActions = List<Action> where it.size <= 4

test "each option gets exactly its share of the bit patterns" (
  program: Program,
  actions: FewActions,
  seed: Int,
) {
  set_time_limit(120s)
  var pair = Pair(program), rng = random.new(seed)
  for action in actions { pair.act(action, edit rng) }
  if not pair.left.is_empty() { pair.check_odds([], []) }
}

test "the odds stay exact all the way to exhaustion" {
  var pair = Pair(Program { places: [3, 3, 2, 1, 0, 1, 2, 3, 4, 5, 7, 3, 0] }), rng = random.new(1)
  while not pair.left.is_empty() {
    pair.check_odds([], [])
    pair.act(:draw, edit rng)
  }
}

test "the paths that come back have their exact odds against the rest" {
  var pair = Pair(Program { places: [3, 3, 2, 1, 0, 1, 2, 3, 4, 5, 7, 3, 0] }), rng = random.new(1)
  history: List<Action> = [:ban([1, 0, 2]), :draw, :draw, :ban([0, 1]), :ban([2, 1]), :ban([2])]
  for action in history + [:draw] { pair.act(action, edit rng) }

  lifts: List<ShortPrefix> = [[1, 0], [2], []]
  for prefix in lifts {
    banned = pair.banned
    pair.act(:lift(prefix), edit rng)
    expect pair.banned < banned
    pair.check_odds([], [])
  }
}
