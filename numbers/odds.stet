// The odds of a choice whose options have lost some of their probability. It's still a raffle with
// whole tickets, which are split into smaller ones whenever a subtraction needs that.
import big { Nat }
import ./bits { Bits, random_below }
import ./fraction { Fraction, common_multipliers }
import ./ratio { Ratio, over }
import ./raffle { Tickets, dealt, has_won }
import ./weights { Weights }

// An option's remaining probability is its tickets divided by the denominator.
pub type Odds {
  pub readonly tickets: List<Nat>,
  pub readonly total: Nat,
  pub readonly denominator: Nat,
  pub readonly banned: Nat,  // How many more tickets there would be if every ban were lifted.
}
  claim @total.value() == ticket_count(@tickets)
  claim @denominator.value() > 0

pub spec fn ticket_count(tickets: [Nat]) -> Int { tickets.sum(held => held.value()) }

// The remaining probability of one option, and of them all, for claims.
pub spec fn Odds.left_in(self, option: Int) -> Ratio {
  over(if 0 <= option < @tickets.size { @tickets[option].value() } else { 0 }, @denominator.value())
}

pub spec fn Odds.left(self) -> Ratio { over(@total.value(), @denominator.value()) }

pub spec fn Odds.tickets_of(self, option: Int) -> Tickets {
  claim result.count == @left_in(option).top and result.total == @left().top

  dealt(@tickets.map(held => held.value()), option)
}

pub fn Odds.new(weights: Weights) -> Odds {
  claim result.tickets.size == weights.values.size
  claim every option, held in result.tickets { held.value() == weights.values[option] }
  claim result.total == weights.total and result.denominator == weights.total

  Odds {
    tickets: weights.values.map(weight => Nat.from_u64(u64(weight))),
    total: weights.total,
    denominator: weights.total,
    banned: Nat.zero(),
  }
}

pub fn Odds.from_tickets(take tickets: List<Nat>, take denominator: Nat, take banned: Nat) -> Odds {
  require not denominator.is_zero()
  claim result.tickets == old tickets and result.denominator == old denominator

  var total = Nat.zero()
  for held in tickets { total = total.add(held) }
  Odds { tickets, total, denominator, banned }
}

pub fn Odds.remaining(self) -> Fraction { Fraction.from_nats(@total, @denominator) }
pub fn Odds.liftable(self) -> Fraction { Fraction.from_nats(@banned, @denominator) }

// Returns the odds after one option has lost some probability, to a ban or else for good.
pub fn Odds.without(self, option: Int, lost: Fraction, is_ban: Bool = false) -> Odds {
  require 0 <= option < @tickets.size

  claim result.tickets.size == @tickets.size
  claim result.left().equals(@left().minus(lost.ratio()))
  claim result.left_in(option).equals(@left_in(option).minus(lost.ratio()))
  claim every other in 0..@tickets.size {
    other == option or result.left_in(other).equals(@left_in(other))
  }

  (mine, theirs) = common_multipliers(@denominator, lost.denominator())
  lost_tickets = lost.numerator().mul(theirs)
  var odds = @split(mine)
  odds.tickets[option] = subtract(odds.tickets[option], lost_tickets)
  odds.total = subtract(odds.total, lost_tickets)
  if is_ban { odds.banned = odds.banned.add(lost_tickets) }
  odds
}

// Returns the odds after one option has got back some probability that it had lost to bans.
pub fn Odds.regaining(self, option: Int, gained: Fraction) -> Odds {
  require 0 <= option < @tickets.size

  (mine, theirs) = common_multipliers(@denominator, gained.denominator())
  gained_tickets = gained.numerator().mul(theirs)
  var odds = @split(mine)
  odds.tickets[option] = odds.tickets[option].add(gained_tickets)
  odds.total = odds.total.add(gained_tickets)
  odds.banned = subtract(odds.banned, gained_tickets)
  odds
}

// Returns the same odds, with each ticket split into this many.
fn Odds.split(self, parts: Nat) -> Odds {
  require not parts.is_zero()

  tickets = @tickets.map(held => held.mul(parts))
  prove ticket_count(tickets) == parts.value() * @total.value() by {
    splitting_scales_the_count(@tickets, tickets, parts.value())
  }

  Odds {
    tickets,
    total: @total.mul(parts),
    denominator: @denominator.mul(parts),
    banned: @banned.mul(parts),
  }
}

pub fn Odds.pick(self, edit bits: any Bits) -> Int {
  require not @total.is_zero()
  claim 0 <= result < @tickets.size and @tickets[result].value() > 0
  claim has_won(@tickets_of(result))

  @holder(random_below(@total, edit bits))
}

// Returns the option that holds a ticket.
fn Odds.holder(self, take ticket: Nat) -> Int {
  // Each option holds a run of tickets that's as long as its count.
  claim 0 <= result < @tickets.size
    and 0 <= (old ticket).value() - ticket_count(@tickets[..result]) < @tickets[result].value()

  for option, held in @tickets { ticket = ticket.checked_sub(held) else return option }

  panic("the ticket isn't below the total")
}

fn subtract(held: Nat, lost: Nat) -> Nat {
  held.checked_sub(lost) else panic("more tickets were taken than there are")
}

proof fn splitting_scales_the_count(before: [Nat], after: [Nat], factor: Int) {
  require before.size == after.size
  require every at, held in after { held.value() == factor * before[at].value() }
  claim ticket_count(after) == factor * ticket_count(before)

  if before.size > 0 { splitting_scales_the_count(before[1..], after[1..], factor) }
}
