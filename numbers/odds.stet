// The odds of a choice whose options have lost some of their probability. It's still a raffle with
// whole tickets, which are split into smaller ones whenever a subtraction needs that.
import big { Nat }
import ./bits { Bits, random_below }
import ./fraction { Fraction, common_multipliers }
import ./ratio { Ratio, over }
import ./raffle { Tickets, dealt, has_won }
import ./weights { Weights }

// An option's remaining probability is its tickets divided by the denominator.
pub type Odds {
  pub readonly tickets: List<Nat>,
  pub readonly total: Nat,
  pub readonly denominator: Nat,
  pub readonly banned: Nat,  // How many more tickets there would be if every ban were lifted.
  banned_counts: ProofOnly<TicketCounts>,  // The same, for each option.
}
  claim @total.value() == ticket_count(@tickets)
  claim @denominator.value() > 0
  claim @banned_counts.counts.size == @tickets.size
  claim @banned.value() == @banned_counts.counts.sum()

pub spec data TicketCounts { counts: List<Int> }

pub spec fn TicketCounts.adding(self, option: Int, count: Int) -> TicketCounts {
  held = @counts.get(option) else return self
  TicketCounts { counts: @counts.with_item_at(option, held + count) }
}

pub spec fn ticket_count(tickets: [Nat]) -> Int { tickets.sum(held => held.value()) }

// The remaining probability of one option, and of them all, for claims.
pub spec fn Odds.left_in(self, option: Int) -> Ratio {
  over(if 0 <= option < @tickets.size { @tickets[option].value() } else { 0 }, @denominator.value())
}

pub spec fn Odds.left(self) -> Ratio { over(@total.value(), @denominator.value()) }

// The same, for the probability that bans withhold.
pub spec fn Odds.withheld_in(self, option: Int) -> Ratio {
  over(@withheld_counts().get(option) else 0, @denominator.value())
}

pub spec fn Odds.withheld(self) -> Ratio { over(@banned.value(), @denominator.value()) }
pub spec fn Odds.withheld_counts(self) -> [Int] { @banned_counts.counts }

pub spec fn Odds.tickets_of(self, option: Int) -> Tickets {
  claim result.count == @left_in(option).top and result.total == @left().top

  dealt(@tickets.map(held => held.value()), option)
}

pub fn Odds.new(weights: Weights) -> Odds {
  claim result.tickets.size == weights.values.size
  claim every option, held in result.tickets { held.value() == weights.values[option] }
  claim result.total == weights.total and result.denominator == weights.total
  claim result.banned.is_zero() and every count in result.withheld_counts() { count == 0 }

  Odds {
    tickets: weights.values.map(weight => Nat.from_u64(u64(weight))),
    total: weights.total,
    denominator: weights.total,
    banned: Nat.zero(),
    banned_counts: proof_only(TicketCounts { counts: weights.values.map(_ => 0) }),
  }
}

pub fn Odds.from_tickets(
  take tickets: List<Nat>,
  take denominator: Nat,
  take banned: Nat,
  banned_counts: ProofOnly<TicketCounts>,
) -> Odds {
  require not denominator.is_zero()
  proved require banned_counts.counts.size == tickets.size
    and banned_counts.counts.sum() == banned.value()

  claim result.banned == old banned and result.withheld_counts() == banned_counts.counts
  claim result.tickets == old tickets and result.denominator == old denominator

  var total = Nat.zero()
  for held in tickets { total = total.add(held) }
  Odds { tickets, total, denominator, banned, banned_counts }
}

pub fn Odds.remaining(self) -> Fraction { Fraction.from_nats(@total, @denominator) }
pub fn Odds.liftable(self) -> Fraction { Fraction.from_nats(@banned, @denominator) }

// Returns the odds after one option has lost some probability, to a ban or else for good.
pub fn Odds.without(self, option: Int, lost: Fraction, is_ban: Bool = false) -> Odds {
  require 0 <= option < @tickets.size

  claim result.tickets.size == @tickets.size
  claim result.left().equals(@left().minus(lost.ratio()))
  claim result.left_in(option).equals(@left_in(option).minus(lost.ratio()))
  claim every other in 0..@tickets.size {
    other == option or result.left_in(other).equals(@left_in(other))
  }

  spec withheld = if is_ban { lost.ratio() } else { over(0, 1) }
  claim result.withheld().equals(@withheld().plus(withheld))
  claim result.withheld_in(option).equals(@withheld_in(option).plus(withheld))
  claim every other in 0..@tickets.size {
    other == option or result.withheld_in(other).equals(@withheld_in(other))
  }

  (mine, theirs) = common_multipliers(@denominator, lost.denominator())
  lost_tickets = lost.numerator().mul(theirs)
  var odds = @split(mine)
  odds.tickets[option] = subtract(odds.tickets[option], lost_tickets)
  odds.total = subtract(odds.total, lost_tickets)
  if is_ban {
    odds.banned = odds.banned.add(lost_tickets)
    odds.banned_counts = proof_only(odds.banned_counts.adding(option, lost_tickets.value()))
    proof tickets_add(
      @withheld_in(option),
      lost.ratio(),
      mine.value(),
      theirs.value(),
      odds.withheld_in(option),
    )
  }

  odds
}

// Returns the odds after one option has got back some probability that it had lost to bans.
pub fn Odds.regaining(self, option: Int, gained: Fraction) -> Odds {
  require 0 <= option < @tickets.size

  claim result.tickets.size == @tickets.size
  claim result.left().equals(@left().plus(gained.ratio()))
  claim result.left_in(option).equals(@left_in(option).plus(gained.ratio()))
  claim result.withheld().equals(@withheld().minus(gained.ratio()))
  claim result.withheld_in(option).equals(@withheld_in(option).minus(gained.ratio()))
  claim every other in 0..@tickets.size {
    other == option or result.left_in(other).equals(@left_in(other))
  }

  claim every other in 0..@tickets.size {
    other == option or result.withheld_in(other).equals(@withheld_in(other))
  }

  (mine, theirs) = common_multipliers(@denominator, gained.denominator())
  gained_tickets = gained.numerator().mul(theirs)
  var odds = @split(mine)
  odds.tickets[option] = odds.tickets[option].add(gained_tickets)
  odds.total = odds.total.add(gained_tickets)
  odds.banned = subtract(odds.banned, gained_tickets)
  odds.banned_counts = proof_only(odds.banned_counts.adding(option, -gained_tickets.value()))

  proof tickets_add(@left(), gained.ratio(), mine.value(), theirs.value(), odds.left())
  proof tickets_add(
    @left_in(option),
    gained.ratio(),
    mine.value(),
    theirs.value(),
    odds.left_in(option),
  )

  spec taken = over(-gained.ratio().top, gained.ratio().bottom)
  proof tickets_add(@withheld(), taken, mine.value(), theirs.value(), odds.withheld())
  proof tickets_add(
    @withheld_in(option),
    taken,
    mine.value(),
    theirs.value(),
    odds.withheld_in(option),
  )
  odds
}

// Returns the same odds, with each ticket split into this many.
fn Odds.split(self, parts: Nat) -> Odds {
  require not parts.is_zero()

  spec factor = parts.value()
  claim result.left() == over(factor * @total.value(), factor * @denominator.value())
  claim result.banned.value() == factor * @banned.value()
  claim result.tickets.size == @tickets.size
  claim every option, held in result.tickets { held.value() == factor * @tickets[option].value() }
  claim every option, count in result.withheld_counts() {
    count == factor * @withheld_counts()[option]
  }

  // They seldom need splitting, and a copy costs less than the products.
  if parts.to_u64() == 1 { return self }
  tickets = @tickets.map(held => held.mul(parts))
  prove ticket_count(tickets) == parts.value() * @total.value() by {
    splitting_scales_the_count(@tickets, tickets, parts.value())
  }

  Odds {
    tickets,
    total: @total.mul(parts),
    denominator: @denominator.mul(parts),
    banned: @banned.mul(parts),
    banned_counts: proof_only(
      TicketCounts { counts: @banned_counts.counts.map(count => parts.value() * count) }
    ),
  }
}

pub fn Odds.pick(self, edit bits: any Bits) -> Int {
  require not @total.is_zero()
  claim 0 <= result < @tickets.size and @tickets[result].value() > 0
  claim has_won(@tickets_of(result))

  @holder(random_below(@total, edit bits))
}

// Returns the option that holds a ticket.
fn Odds.holder(self, take ticket: Nat) -> Int {
  // Each option holds a run of tickets that's as long as its count.
  claim 0 <= result < @tickets.size
    and 0 <= (old ticket).value() - ticket_count(@tickets[..result]) < @tickets[result].value()

  for option, held in @tickets { ticket = ticket.checked_sub(held) else return option }

  panic("the ticket isn't below the total")
}

fn subtract(held: Nat, lost: Nat) -> Nat {
  held.checked_sub(lost) else panic("more tickets were taken than there are")
}

// Two fractions are added over a common denominator.
proof fn tickets_add(a: Ratio, b: Ratio, for_a: Int, for_b: Int, sum: Ratio) {
  require a.bottom > 0, b.bottom > 0, for_a > 0, a.bottom * for_a == b.bottom * for_b
  require sum == over(for_a * a.top + b.top * for_b, a.bottom * for_a)
  claim sum.equals(a.plus(b))
}

proof fn splitting_scales_the_count(before: [Nat], after: [Nat], factor: Int) {
  require before.size == after.size
  require every at, held in after { held.value() == factor * before[at].value() }
  claim ticket_count(after) == factor * ticket_count(before)

  if before.size > 0 { splitting_scales_the_count(before[1..], after[1..], factor) }
}
