// A fork as it's loaded from a save. A Fork holds a number of any size for each explored option, so
// making them all could turn a few forged kilobytes into gigabytes. This holds little more than the
// save did, and like a trail, it only becomes a Fork when a run gets there. A lifted trail is
// kept this way too.
part of node

pub type Folded {
  pub readonly weights: Frozen<Weights>,
  pub readonly scale: Nat,                // The same as `Odds.scale`.
  pub readonly explored: Map<Int, Node>,  // The children of the other options are unexplored.
  pub readonly remaining: Fraction,
  pub readonly liftable_total: Nat,  // The same as `Odds.liftable_total`.
  tickets: ProofOnly<TicketCounts>,
  liftable_tickets: ProofOnly<TicketCounts>,
}
  claim @scale.value() > 0 and @tickets.counts.size == @weights.values.size
  claim @remaining.ratio() == over(@tickets.counts.sum(), @scale.value() * @weights.total.value())
  claim every option, _ in @explored { 0 <= option < @weights.values.size }
  claim every option, count in @tickets.counts {
    count >= 0
      and is_left_of(
        count,
        @scale.value() * @weights.values[option],
        child_in(@explored, option).left(),
      )
  }
  claim @liftable_tickets.counts.size == @weights.values.size
  claim @liftable_tickets.counts.sum() == @liftable_total.value()
  claim every option, count in @liftable_tickets.counts {
    is_left_of(
      count,
      @scale.value() * @weights.values[option],
      child_in(@explored, option).liftable_ratio(),
    )
  }

pub spec fn child_in(explored: Map<Int, Node>, option: Int) -> Node {
  explored.get(option) else Node.unexplored
}

// Whether `count` is exactly this share of `all`.
spec fn is_left_of(count: Int, all: Int, left: Ratio) -> Bool {
  count * left.bottom == all * left.top
}

// Makes one that has lost nothing.
pub fn Folded.new(take weights: Frozen<Weights>, take scale: Nat) -> Folded {
  require not scale.is_zero()

  total = scale.mul(weights.total)
  remaining = Fraction.from_nats(total, total)
  spec tickets = TicketCounts { counts: weights.values.map(weight => scale.value() * weight) }
  Folded {
    weights,
    scale,
    explored: Map(),
    remaining,
    liftable_total: Nat.zero(),
    tickets: proof_only(tickets),
    liftable_tickets: proof_only(TicketCounts { counts: weights.values.map(_ => 0) }),
  }
}

// Gives an unexplored option a child. Returns false if there's no such option, or if it wouldn't
// have a whole number of tickets left, or a whole number liftable.
pub fn Folded.add(edit self, option: Int, take child: Node) -> Bool {
  spec left = (old child).left()
  spec liftable = (old child).liftable_ratio()
  claim result
    == (0 <= option < @weights.values.size
      and not (old @explored).has(option)
      and @scale.value() * @weights.values[option] * left.top % left.bottom == 0
      and @scale.value() * @weights.values[option] * liftable.top % liftable.bottom == 0)
  claim if result {
    @explored.has(option) and identical(child_in(@explored, option), old child)
  }

  claim every other: Int {
    other == option or identical(@explored.get(other), (old @explored).get(other))
  }

  if not 0 <= option < @weights.values.size or @explored.has(option) { return false }
  all = unchanged_tickets(@weights.values[option], @scale)
  held = tickets_left(all, child) else return false

  // An importer's proof may fail without this step and the next, where the package's is just slow.
  prove @liftable_tickets.counts[option] == 0
  if child.has_bans() {
    count = whole_share(child.liftable(), all) else return false
    @liftable_total = @liftable_total.add(count)
    @liftable_tickets = proof_only(@liftable_tickets.adding(option, count.value()))
  }

  prove is_left_of(
    @liftable_tickets.counts[option],
    @scale.value() * @weights.values[option],
    liftable,
  )
  total = @remaining.numerator().add(held).checked_sub(all) else panic("the option held them all")
  @remaining = Fraction.from_nats(total, @remaining.denominator())
  @explored[option] = child
  @tickets = proof_only(TicketCounts { counts: @tickets.counts.with_item_at(option, held.value()) })
  true
}

fn Folded.unfold(self) -> Fork {
  claim Node.fork(Frozen.of(result)).is_like(:folded(Frozen.of(self)))
  claim result.is_unfolded(:folded(Frozen.of(self)))

  spec child_list = range_list(0, @weights.values.size).map(option => child_in(@explored, option))
  children = Children.of(@explored, 0, @weights.values.size)
  var changed = Map<Int, Nat>()
  for option, child in @explored {
    invariant every done: Int {
      changed.has(done) == (@explored.has(done) and not _rest.has(done))
    }

    invariant every done, held in changed { held.value() == @tickets.counts[done] }

    all = unchanged_tickets(@weights.values[option], @scale)
    held = tickets_left(all, child) else panic("`add` found them whole")
    prove identical(child, child_in(@explored, option))
    proof cancel(child.left().bottom, held.value(), @tickets.counts[option])
    changed[option] = held
  }

  odds = Odds.from_tickets(@weights, @scale, changed, @liftable_total, @liftable_tickets)
  prove odds.counts() == @tickets.counts
  spec node = Node.folded(Frozen.of(self))
  prove every option, child in child_list {
    odds.left_in(option).equals(@weights.share(option).times(child.left()))
  } by {
    tickets_are_shares(node, option)
  }

  prove every option, child in child_list {
    odds.liftable_in(option).equals(@weights.share(option).times(child.liftable_ratio()))
  } by {
    liftable_tickets_are_shares(node, option)
  }

  fork = Fork { weights: @weights, odds, children, child_list: proof_only(child_list) }
  proof forks_are_alike(:fork(Frozen.of(fork)), node)
  fork
}

// The part of `all` that remains in a child, or none if that isn't a whole number.
fn tickets_left(all: Nat, child: Node) -> Nat? {
  claim if result is some(held) { is_left_of(held.value(), all.value(), child.left()) }

  if child is :unexplored { all } else { whole_share(child.remaining(), all) }
}
