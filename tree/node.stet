// The tree of choices. Each node stands for the paths that start with some prefix, and its
// probabilities are shares of that prefix's own. A node never changes, so a run that's given up
// can't leave the tree half updated.
part ban, ban_laws, children, folded, fork_laws, node_laws

import big { Nat }
import ../numbers/bits { Bits }
import ../numbers/fraction { Fraction, whole_share }
import ../numbers/halving { middle_of }
import ../numbers/odds { Odds, TicketCounts, unchanged_tickets }
import ../numbers/ratio {
  Ratio, cancel, equal_differences, equal_products, equal_signs, equals_is_transitive, over,
  equal_sums, shares_add, shares_subtract,
}
import ../numbers/raffle { has_won }
import ../numbers/weights { Weights }
import ./choice { Choice, branches_off, is_possible, options_of }
import ./trail { Step, Trail, chance_of, choices_of }

pub type Node =
  | unexplored            // Every path from here remains.
  | closed                // None does, and none can come back.
  | trail(Frozen<Trail>)  // They all do, apart from those that follow the trail to its end.
  | fork(Frozen<Fork>)
  | folded(Frozen<Folded>)  // A fork that hasn't changed since a load or a lift made it.
  | banned(Frozen<Ban>)     // No path remains until the ban is lifted.

// A choice, with a child for each option.
pub type Fork {
  pub readonly weights: Frozen<Weights>,
  pub readonly odds: Odds,
  children: Children,
  pub readonly child_list: ProofOnly<List<Node>>,  // The same, as a list for claims.
}
  claim @child_list.size == @weights.values.size and @child_list.size == @odds.counts().size
  claim @odds.weights == @weights and @children.count() == @child_list.size
  claim every option, child in @child_list { identical(child, @children.at(option)) }
  // An option's odds are its original share, times the part of its child that remains.
  claim every option, child in @child_list {
    @odds.left_in(option).equals(@weights.share(option).times(child.left()))
  }
  // The same goes for what's liftable in it.
  claim every option, child in @child_list {
    @odds.liftable_in(option).equals(@weights.share(option).times(child.liftable_ratio()))
  }

// The probability that remains.
pub spec fn Node.left(self) -> Ratio {
  claim result.top >= 0 and result.bottom > 0

  match self {
    :unexplored => over(1, 1)
    :closed | :banned(_) => over(0, 1)
    :trail(trail) => over(1, 1).minus(chance_of(trail.steps()))
    :fork(fork) => fork.odds.left()
    :folded(folded) => folded.remaining.ratio()
  }
}

// Whether a run could still make these choices, as far as the tree knows.
pub spec fn Node.is_open(self, path: [Int]) -> Bool {
  decreases path.size

  if @left().top == 0 { return false }
  option = path.first() else return true
  match self {
    :unexplored => true
    :closed | :banned(_) => false
    :trail(trail) => is_open_beside(trail.steps(), path)
    :fork(fork) => fork.weights.share(option).top > 0 and fork.child_list[option].is_open(path[1..])
    :folded(folded) =>
      folded.weights.share(option).top > 0 and child_in(folded.explored, option).is_open(path[1..])
  }
}

// The same, for a node that has lost only the paths that take all of these steps.
pub spec fn is_open_beside(steps: [Step], path: [Int]) -> Bool {
  if steps.is_empty() or chance_of(steps).top == chance_of(steps).bottom { return false }
  option = path.first() else return true
  steps[0].weights.share(option).top > 0
    and (option != steps[0].option or is_open_beside(steps[1..], path[1..]))
}

// Whether a whole run, with these weights and options, can still be drawn.
pub spec fn Node.can_draw(self, run: [Choice]) -> Bool {
  decreases run.size

  match self {
    :unexplored => is_possible(run)
    :closed | :banned(_) => false
    :trail(trail) => is_possible(run) and branches_off(run, choices_of(trail.steps()))
    :fork(fork) => run.size > 0
      and run[0].weights == fork.weights.values
      and fork.weights.share(run[0].option).top > 0
      and fork.child_list[run[0].option].can_draw(run[1..])
    :folded(folded) => run.size > 0
      and run[0].weights == folded.weights.values
      and folded.weights.share(run[0].option).top > 0
      and child_in(folded.explored, run[0].option).can_draw(run[1..])
  }
}

pub spec fn Node.has_the_runs_of(self, other: Node) -> Bool {
  opaque

  every run: List<Choice> { @can_draw(run) == other.can_draw(run) }
}

// Whether the runs that are left are exactly those of `before` that branch off from `closed`.
pub spec fn Node.has_kept(self, before: Node, closed: [Choice]) -> Bool {
  opaque

  every run: List<Choice> {
    @can_draw(run) == (before.can_draw(run) and branches_off(run, closed))
  }
}

// Whether two nodes differ only in how they're stored.
pub spec fn Node.is_like(self, other: Node) -> Bool {
  @is_as_open_as(other) and @has_the_bans_of(other)
}

// The same, except that their bans may be lifted by different prefixes.
pub spec fn Node.is_as_open_as(self, other: Node) -> Bool {
  @left().equals(other.left())
    and @liftable_ratio().equals(other.liftable_ratio())
    and @has_the_runs_of(other)
    and every path: List<Int> { @is_open(path) == other.is_open(path) }
}

// Whether each path that's open here was open in `before`, and doesn't start with `prefix`.
pub spec fn Node.has_dropped(self, before: Node, prefix: [Int]) -> Bool {
  every path: List<Int> {
    if @is_open(path) { before.is_open(path) and not prefix.is_prefix_of(path) }
  }
}

pub fn Node.remaining(self) -> Fraction {
  claim result.ratio() == @left()

  match self {
    :unexplored => Fraction(1)
    :closed | :banned(_) => Fraction(0)
    :trail(trail) => trail.probability.complement()
    :fork(fork) => fork.odds.remaining()
    :folded(folded) => folded.remaining
  }
}

pub fn Node.is_exhausted(self) -> Bool {
  claim result == (@left().top == 0)

  match self {
    :unexplored => false
    :closed | :banned(_) => true
    :trail(trail) => trail.is_certain()
    :fork(fork) => fork.odds.total.is_zero()
    :folded(folded) => folded.remaining.is_zero()
  }
}

// Frees a node that no run can reach again, even after a lift.
pub fn Node.pruned(take self) -> Node {
  claim result.is_like(old self)

  prove every run: List<Choice> {
    if @can_draw(run) { @left().top > 0 }
  } by {
    runs_are_open(self, run)
  }

  prove every run: List<Choice> {
    every depth: Size {
      if @liftable_ratio().top == 0 { @can_draw_once_lifted(run, depth) == @can_draw(run) }
    }
  } by {
    lifts_only_undo_bans(self, run, depth)
  }

  if @is_exhausted() and not @has_bans() { :closed } else { self }
}

// Returns the choice that's made at this node, or none if no run has been here.
pub fn Node.next_fork(self) -> Frozen<Fork>? {
  claim node_of(result).is_like(self)
  claim if @is_fork() { result is some(fork) and fork.is_unfolded(self) }

  match self {
    :unexplored => none
    :closed | :banned(_) => panic("a run never enters a closed node")
    :trail(trail) => Frozen.of(Fork.starting(trail))
    :fork(fork) => fork
    :folded(folded) => Frozen.of(folded.unfold())
  }
}

// The same, for a node that's known to have a choice.
pub fn Node.unfolded(self) -> Frozen<Fork> {
  claim Node.fork(result).is_like(self)
  claim if @is_fork() { result.is_unfolded(self) }

  @next_fork() else panic("a run has been here")
}

// Returns a fork's weights without unfolding it, or none if this isn't a fork.
pub fn Node.weights(self) -> Frozen<Weights>? {
  claim (result is not none) == @is_fork()
  claim if result is some(weights) { weights.values == @offer() }

  match self {
    :fork(fork) => fork.weights
    :folded(folded) => folded.weights
    else => none
  }
}

// Returns a fork's child without unfolding it, or none if this isn't a fork that allows the option.
pub fn Node.child(self, option: Int) -> Node? {
  claim (result is not none) == @allows(option)
  claim if result is some(child) { identical(child, @child_at(option)) }

  match self {
    :fork(fork) if fork.weights.allows(option) => fork.child(option)
    :folded(folded) if folded.weights.allows(option) =>
      folded.explored.get(option) else Node.unexplored
    else => none
  }
}

pub spec fn node_of(fork: Frozen<Fork>?) -> Node {
  if fork is some(known) { :fork(known) } else { :unexplored }
}

// Makes a fork that has lost nothing.
pub fn Fork.untouched(weights: Frozen<Weights>) -> Fork {
  Fork {
    weights,
    odds: Odds(weights),
    children: :unexplored(weights.values.size),
    child_list: proof_only(weights.values.map(_ => Node.unexplored)),
  }
}

pub fn Fork.child(self, option: Int) -> read Node {
  require 0 <= option < @weights.values.size
  claim identical(result, @child_list[option])

  @children.get(option)
}

// Returns the options whose children aren't unexplored, in order.
pub fn Fork.explored(self) -> List<Int> {
  claim is_rising(result) and every option in result { 0 <= option < @child_list.size }
  claim every option, child in @child_list { result.has(option) or child is :unexplored }

  @children.explored(0)
}

// Makes a fork of a trail's first step.
fn Fork.starting(trail: Trail) -> Fork {
  require not trail.steps().is_empty()
  claim Node.fork(Frozen.of(result)).is_like(:trail(Frozen.of(trail)))

  first = trail.steps()[0]
  rest = Frozen.of(trail.rest())
  untouched = Fork.untouched(first.weights)
  spec below = rest
  fork = untouched.with_child(first.option, :trail(rest), trail.probability, trail.is_banned)

  spec lost = trail.probability.ratio()
  spec (as_fork, as_trail) = (Node.fork(Frozen.of(fork)), Node.trail(Frozen.of(trail)))
  proof equal_differences(untouched.odds.left(), lost, over(1, 1), lost)
  proof equals_is_transitive(as_fork.left(), untouched.odds.left().minus(lost), as_trail.left())

  spec banned = untouched.odds.liftable_ratio().plus(as_trail.liftable_ratio())
  prove banned.equals(as_trail.liftable_ratio())
  proof equals_is_transitive(as_fork.liftable_ratio(), banned, as_trail.liftable_ratio())

  // Without this, an importer's proof may not see that they're exhausted together.
  proof equal_signs(as_fork.left(), as_trail.left())
  proof a_trail_unfolds(Frozen.of(trail), below, Frozen.of(fork))
  fork
}

// Whether any path remains that takes this option.
pub spec fn Fork.has_left(self, option: Int) -> Bool {
  claim result == (@odds.left_in(option).top > 0)
  claim if result { @odds.left().top > 0 }

  @weights.share(option).top > 0 and @child_list[option].left().top > 0
}

pub fn Fork.can_take(self, option: Int) -> Bool {
  claim result == @has_left(option)

  @weights.allows(option) and not @child(option).is_exhausted()
}

pub fn Fork.pick(self, edit bits: any Bits) -> Int {
  claim @has_left(result)
  claim has_won(@odds.tickets_of(result))

  @odds.pick(edit bits)
}

// Replaces a child by one that has no more remaining. `lost` is the difference, as a share of this
// fork's probability. This isn't `pub`, since every importer would have to prove its condition.
internal fn Fork.with_child(
  self,
  option: Int,
  take child: Node,
  lost: Fraction,
  is_ban: Bool,
) -> Fork {
  require 0 <= option < @weights.values.size
  proved require lost.ratio()
    .equals(@weights.share(option).times(@child_list[option].left().minus(child.left())))

  spec liftable = liftable_part(lost.ratio(), is_ban)
  proved require liftable.equals(
    @weights.share(option).times(child.liftable_ratio().minus(@child_list[option].liftable_ratio()))
  )

  claim result.weights == @weights
    and identical(result.child_list, @child_list.with_item_at(option, old child))
  claim result.odds.left().equals(@odds.left().minus(lost.ratio()))
  claim result.odds.liftable_ratio().equals(@odds.liftable_ratio().plus(liftable))

  odds = @odds.after(if is_ban { :ban } else { :draw }, option, lost)
  proof shares_subtract(
    @weights.share(option),
    @child_list[option].left(),
    child.left(),
    @odds.left_in(option),
    lost.ratio(),
    odds.left_in(option),
  )
  proof shares_add(
    @weights.share(option),
    @child_list[option].liftable_ratio(),
    child.liftable_ratio(),
    @odds.liftable_in(option),
    liftable,
    odds.liftable_in(option),
  )

  @replacing(option, child, odds)
}

// Replaces a child, and takes the odds that go with the new one.
internal fn Fork.replacing(self, option: Int, take child: Node, take odds: Odds) -> Fork {
  require 0 <= option < @weights.values.size
  proved require odds.differs_only_in(@odds, option)
  proved require odds.left_in(option).equals(@weights.share(option).times(child.left()))
  proved require odds.liftable_in(option)
    .equals(@weights.share(option).times(child.liftable_ratio()))

  claim result.weights == @weights and identical(result.odds, old odds)
  claim identical(result.child_list, @child_list.with_item_at(option, old child))

  spec child_list = @child_list.with_item_at(option, child)
  children = @children.replacing(option, child)
  Fork { weights: @weights, odds, children, child_list: proof_only(child_list) }
}
