// The odds of a choice whose options have lost some of their probability. It's still a raffle with
// whole tickets, which are split into smaller ones whenever a subtraction needs that.
part spread, spread_laws

import big { Nat }
import ./bits { Bits, random_below }
import ./fraction { Fraction, common_multipliers }
import ./halving { middle_of }
import ./ratio { Ratio, over }
import ./raffle { Tickets, dealt, has_won }
import ./weights { Weights, holder_of, total_of }

// An option's remaining probability is its tickets divided by the denominator.
pub type Odds {
  pub readonly weights: Frozen<Weights>,
  // The number of tickets that each unit of weight has been split into. It decides which option
  // some random bits pick, and it can't be worked out again, since it depends on paths that were
  // freed.
  pub readonly scale: Nat,
  spread: Spread,
  pub readonly total: Nat,
  // How many more tickets there would be if every ban were lifted.
  pub readonly liftable_total: Nat,
  // For claims, each option's part of `total` and of `liftable_total`.
  tickets: ProofOnly<TicketCounts>,
  liftable_tickets: ProofOnly<TicketCounts>,
}
  claim @tickets.counts.size == @weights.values.size
  claim @spread.fits(@weights.values, @scale.value())
  claim @tickets.counts == @spread.counts(@weights.values, @scale.value())
  claim every count in @tickets.counts { count >= 0 }
  claim @total.value() == @tickets.counts.sum()
  claim @scale.value() > 0
  claim @liftable_tickets.counts.size == @tickets.counts.size
  claim @liftable_total.value() == @liftable_tickets.counts.sum()

pub spec data TicketCounts { counts: List<Int> }

pub spec fn TicketCounts.adding(self, option: Int, count: Int) -> TicketCounts {
  held = @counts.get(option) else return self
  TicketCounts { counts: @counts.with_item_at(option, held + count) }
}

pub spec fn scaled(counts: [Int], factor: Int) -> [Int] { counts.map(count => factor * count) }

pub spec fn Odds.counts(self) -> [Int] { @tickets.counts }

pub spec fn Odds.all_tickets(self) -> Int {
  claim result > 0

  @scale.value() * @weights.total.value()
}

// The remaining probability of one option, and of them all, for claims.
pub spec fn Odds.left_in(self, option: Int) -> Ratio {
  over(@counts().get(option) else 0, @all_tickets())
}

pub spec fn Odds.left(self) -> Ratio { over(@total.value(), @all_tickets()) }

// The same, for the probability that a lift of every ban would bring back.
pub spec fn Odds.liftable_in(self, option: Int) -> Ratio {
  over(@liftable_counts().get(option) else 0, @all_tickets())
}

pub spec fn Odds.liftable_ratio(self) -> Ratio { over(@liftable_total.value(), @all_tickets()) }
pub spec fn Odds.liftable_counts(self) -> [Int] { @liftable_tickets.counts }

// Whether it has the weights of `before`, and every other option has the same shares.
pub spec fn Odds.differs_only_in(self, before: Odds, option: Int) -> Bool {
  @weights == before.weights and every other in 0..before.counts().size {
    other == option
      or (@left_in(other).equals(before.left_in(other))
        and @liftable_in(other).equals(before.liftable_in(other)))
  }
}

pub spec fn Odds.tickets_of(self, option: Int) -> Tickets {
  claim result.count == @left_in(option).top and result.total == @left().top

  dealt(@counts(), option)
}

pub fn Odds.new(weights: Frozen<Weights>) -> Odds {
  claim result.weights == weights and result.counts() == weights.values
  claim result.total == weights.total and result.left().bottom == weights.total.value()
  claim result.liftable_total.is_zero() and every count in result.liftable_counts() { count == 0 }

  Odds {
    weights,
    scale: Nat.from_u64(1),
    spread: :unchanged,
    total: weights.total,
    liftable_total: Nat.zero(),
    tickets: proof_only(TicketCounts { counts: weights.values }),
    liftable_tickets: proof_only(TicketCounts { counts: weights.values.map(_ => 0) }),
  }
}

// An option that isn't in `changed` has `scale` tickets for each unit of its weight.
pub fn Odds.from_tickets(
  weights: Frozen<Weights>,
  scale: Nat,
  changed: Map<Int, Nat>,
  take liftable_total: Nat,
  liftable_tickets: ProofOnly<TicketCounts>,
) -> Odds {
  require not scale.is_zero()
  proved require liftable_tickets.counts.size == weights.values.size
    and liftable_tickets.counts.sum() == liftable_total.value()

  claim result.counts() == counts_with(changed, weights.values, scale.value(), 0)
  claim result.weights == weights and result.scale == scale
  claim result.liftable_total == old liftable_total
    and result.liftable_counts() == liftable_tickets.counts

  (spread, total) = Spread.of(weights.values, scale, changed, 0)
  proof scaling_scales_the_sum(weights.values, scale.value())
  Odds {
    weights,
    scale,
    spread,
    total: total else scale.mul(weights.total),
    liftable_total,
    tickets: proof_only(
      TicketCounts { counts: counts_with(changed, weights.values, scale.value(), 0) }
    ),
    liftable_tickets,
  }
}

// The tickets that there would be if none had been lost.
pub fn Odds.denominator(self) -> Nat {
  claim result.value() == @all_tickets()

  @scale.mul(@weights.total)
}

pub fn Odds.remaining(self) -> Fraction { Fraction.from_nats(@total, @denominator()) }
pub fn Odds.liftable(self) -> Fraction { Fraction.from_nats(@liftable_total, @denominator()) }

// A way for some of an option's probability to move.
pub type Transfer =
  | draw  // Out of what's left, for good.
  | ban   // From what's left to what's liftable.
  | lift  // Back again.

// What a transfer of `amount` adds to what's left, and to what's liftable.
pub spec fn Transfer.to_left(self, amount: Ratio) -> Ratio {
  if self is :lift { amount } else { amount.negated() }
}

pub spec fn Transfer.to_liftable(self, amount: Ratio) -> Ratio {
  match self {
    :draw => over(0, 1)
    :ban => amount
    :lift => amount.negated()
  }
}

// Returns the odds after a transfer of some of one option's probability.
pub fn Odds.after(self, transfer: Transfer, option: Int, amount: Fraction) -> Odds {
  require 0 <= option < @weights.values.size

  spec to_left = transfer.to_left(amount.ratio())
  spec to_liftable = transfer.to_liftable(amount.ratio())
  claim result.left().equals(@left().plus(to_left))
  claim result.left_in(option).equals(@left_in(option).plus(to_left))
  claim result.liftable_ratio().equals(@liftable_ratio().plus(to_liftable))
  claim result.liftable_in(option).equals(@liftable_in(option).plus(to_liftable))
  claim result.differs_only_in(self, option)

  (mine, theirs) = common_multipliers(@denominator(), amount.denominator())
  count = amount.numerator().mul(theirs)
  var odds = @split(mine)
  spec (a, b) = (mine.value(), theirs.value())

  change = Change { count, is_loss: transfer is not :lift }
  odds.spread = odds.spread.changing(@weights.values, odds.scale, option, change)
  proof no_count_is_negative(odds.spread, @weights.values, odds.scale.value())
  odds.total = change.applied_to(odds.total)
  odds.tickets = proof_only(odds.tickets.adding(option, change.gain()))

  if transfer is not :draw {
    opposite = Change { count, is_loss: not change.is_loss }
    odds.liftable_total = opposite.applied_to(odds.liftable_total)
    odds.liftable_tickets = proof_only(odds.liftable_tickets.adding(option, opposite.gain()))
    proof tickets_add(@liftable_ratio(), to_liftable, a, b, odds.liftable_ratio())
    proof tickets_add(@liftable_in(option), to_liftable, a, b, odds.liftable_in(option))
  }

  proof tickets_add(@left(), to_left, a, b, odds.left())
  proof tickets_add(@left_in(option), to_left, a, b, odds.left_in(option))
  odds
}

// Returns the same odds, with each ticket split into this many.
fn Odds.split(self, parts: Nat) -> Odds {
  require not parts.is_zero()

  spec factor = parts.value()
  claim result.left() == over(factor * @total.value(), factor * @all_tickets())
  claim result.liftable_total.value() == factor * @liftable_total.value()
  claim result.weights == @weights
  claim every option, count in result.counts() { count == factor * @counts()[option] }
  claim every option, count in result.liftable_counts() {
    count == factor * @liftable_counts()[option]
  }

  // They seldom need splitting, and a copy costs less than the products.
  if parts.to_u64() == 1 { return self }
  Odds {
    weights: @weights,
    scale: @scale.mul(parts),
    spread: @spread.split(@weights.values, @scale, parts),
    total: @total.mul(parts),
    liftable_total: @liftable_total.mul(parts),
    tickets: proof_only(TicketCounts { counts: scaled(@tickets.counts, factor) }),
    liftable_tickets: proof_only(TicketCounts { counts: scaled(@liftable_tickets.counts, factor) }),
  }
}

pub fn Odds.pick(self, edit bits: any Bits) -> Int {
  require not @total.is_zero()
  claim 0 <= result < @counts().size and @counts()[result] > 0
  claim has_won(@tickets_of(result))

  @holder(random_below(@total, edit bits))
}

// Returns the option that holds a ticket.
fn Odds.holder(self, take ticket: Nat) -> Int { @spread.holder(@weights.values, @scale, ticket) }

fn subtract(held: Nat, lost: Nat) -> Nat {
  held.checked_sub(lost) else panic("more tickets were taken than there are")
}

// Two fractions are added over a common denominator.
proof fn tickets_add(a: Ratio, b: Ratio, for_a: Int, for_b: Int, sum: Ratio) {
  require a.bottom > 0, b.bottom > 0, for_a > 0, a.bottom * for_a == b.bottom * for_b
  require sum == over(for_a * a.top + b.top * for_b, a.bottom * for_a)
  claim sum.equals(a.plus(b))
}
