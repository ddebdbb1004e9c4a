// How a choice's tickets are spread among its options. A count for each option of a wide choice
// would be too dear, since a count is as long as the longest path below. So the options are halved
// until they're few, and only the halves that have changed are kept. A change makes new halves on
// the way to its option, and shares all the others.
part of odds

// A range of options.
type Spread =
  | unchanged        // Each unit of weight has `scale` tickets.
  | few(List<Nat?>)  // The count of each option that has changed. The others are unchanged.
  | halves(Halves)

data Halves {
  middle: Size,   // How many options the first half has.
  in_first: Nat,  // And how many tickets.
  first: Frozen<Spread>,
  second: Frozen<Spread>,
}

// Returns the spread of the options from `start` on, and all that they hold if any has changed.
fn Spread.of(weights: [Int], scale: Nat, changed: Map<Int, Nat>, start: Size) -> (Spread, Nat?) {
  proved require every weight in weights { weight >= 0 }
  decreases weights.size

  spec counts = counts_with(changed, weights, scale.value(), start)
  claim result.0.fits(weights, scale.value()) and result.0.counts(weights, scale.value()) == counts
  claim if result.1 is some(total) { total.value() == counts.sum() } else { result.0 is :unchanged }

  middle = middle_of(weights.size) else {
    tickets: List<Nat?> = List.filled_by(weights.size, at => changed.get(start + at))
    if tickets.all(held => held is none) { return (:unchanged, none) }
    var total = Nat.zero()
    for at, held in tickets {
      invariant total.value() == counts[..at].sum()

      total = total.add(held else unchanged_tickets(weights[at], scale))
    }

    return (:few(tickets), total)
  }

  (first, in_first) = Spread.of(weights[..middle], scale, changed, start)
  (second, in_second) = Spread.of(weights[middle..], scale, changed, start + middle)
  if in_first is none and in_second is none { return (:unchanged, none) }

  proof scaling_scales_the_sum(weights[..middle], scale.value())
  proof scaling_scales_the_sum(weights[middle..], scale.value())  // Either half may be unchanged.
  prove counts
    == first.counts(weights[..middle], scale.value())
      + second.counts(weights[middle..], scale.value())
  held = in_first else unchanged_total(weights[..middle], scale)
  total = held.add(in_second else unchanged_total(weights[middle..], scale))
  halves = Halves { middle, in_first: held, first: Frozen.of(first), second: Frozen.of(second) }
  (:halves(halves), total)
}

// Returns the option that holds a ticket.
fn Spread.holder(self, weights: [Int], scale: Nat, take ticket: Nat) -> Int {
  proved require @fits(weights, scale.value())
  decreases weights.size

  // Each option holds a run of tickets that's as long as its count.
  spec counts = @counts(weights, scale.value())
  claim 0 <= result < counts.size
    and 0 <= (old ticket).value() - counts[..result].sum() < counts[result]

  match self {
    :unchanged => unchanged_holder(weights, scale, ticket)
    :few(tickets) => {
      for option, held in tickets {
        invariant ticket.value() == (old ticket).value() - counts[..option].sum()

        rest = match held {
          some(count) => ticket.checked_sub(count)
          none => ticket.checked_sub(unchanged_tickets(weights[option], scale))
        }

        ticket = rest else return option
      }

      panic("the ticket isn't below the total")
    }
    :halves(Halves { middle, in_first, first, second }) => match ticket.checked_sub(in_first) {
      none => first.holder(weights[..middle], scale, ticket)
      some(rest) => middle + second.holder(weights[middle..], scale, rest)
    }
  }
}

fn unchanged_holder(weights: [Int], scale: Nat, ticket: Nat) -> Int {
  spec counts = scaled(weights, scale.value())
  claim 0 <= result < counts.size and 0 <= ticket.value() - counts[..result].sum() < counts[result]

  units = ticket.div_rem(scale) else panic("no scale is 0")
  option = holder_of(weights, units.quotient)
  proof scaling_scales_the_sum(weights[..option], scale.value())
  prove counts[..option] == scaled(weights[..option], scale.value())
  option
}

// Returns it after an option has lost some tickets, or else gained them.
fn Spread.changing(take self, weights: [Int], scale: Nat, option: Int, change: Change) -> Spread {
  proved require @fits(weights, scale.value()) and 0 <= option < weights.size
  decreases (weights.size, Int(self is :unchanged))
  claim terminates

  spec before = (old self).counts(weights, scale.value())
  claim result.fits(weights, scale.value())
  claim result.counts(weights, scale.value())
    == before.with_item_at(option, before[option] + change.gain())

  match take self {
    // allow(deep-input): it takes at most two calls to halve the options.
    :unchanged => Spread.spelled_out(weights, scale).changing(weights, scale, option, change)
    :few(stored) => {
      var tickets = stored
      held = tickets[option].take() else unchanged_tickets(weights[option], scale)
      tickets[option] = change.applied_to(held)
      :few(tickets)
    }
    :halves(Halves { middle, in_first, first, second }) => if option < middle {
      half = (copy first.value).changing(weights[..middle], scale, option, change)
      :halves(Halves {
        middle,
        in_first: change.applied_to(in_first),
        first: Frozen.of(half),
        second,
      })
    } else {
      half = (copy second.value).changing(weights[middle..], scale, option - middle, change)
      :halves(Halves { middle, in_first, first, second: Frozen.of(half) })
    }
  }
}

// Returns the same as `:unchanged`, as a list or as halves, so that it can hold a change.
fn Spread.spelled_out(weights: [Int], scale: Nat) -> Spread {
  proved require every weight in weights { weight >= 0 }
  claim result is not :unchanged and result.fits(weights, scale.value())
  claim result.counts(weights, scale.value()) == scaled(weights, scale.value())

  middle = middle_of(weights.size) else return :few(List.filled(weights.size, none))
  proof scaling_scales_the_sum(weights[..middle], scale.value())
  in_first = unchanged_total(weights[..middle], scale)
  half = Frozen.of(Spread.unchanged)
  :halves(Halves { middle, in_first, first: half, second: half })
}

// Returns it with each ticket split into this many.
fn Spread.split(self, weights: [Int], scale: Nat, parts: Nat) -> Spread {
  proved require @fits(weights, scale.value())
  decreases weights.size

  spec finer = scale.value() * parts.value()
  claim result.fits(weights, finer)
  claim result.counts(weights, finer) == scaled(@counts(weights, scale.value()), parts.value())

  match self {
    :unchanged => :unchanged
    :few(tickets) => :few(tickets.map(held => held?.mul(parts)))
    :halves(Halves { middle, in_first, first, second }) => {
      proof scaling_scales_the_sum(first.counts(weights[..middle], scale.value()), parts.value())
      :halves(Halves {
        middle,
        in_first: in_first.mul(parts),
        first: Frozen.of(first.split(weights[..middle], scale, parts)),
        second: Frozen.of(second.split(weights[middle..], scale, parts)),
      })
    }
  }
}

// The tickets of one option that hasn't changed.
pub fn unchanged_tickets(weight: Int, scale: Nat) -> Nat {
  claim result.value() == scale.value() * weight

  scale.mul(Nat.from_u64(u64(weight)))
}

fn unchanged_total(weights: [Int], scale: Nat) -> Nat { scale.mul(total_of(weights)) }

// Some tickets that an option loses, or else gains.
data Change { count: read Nat, is_loss: Bool }

spec fn Change.gain(self) -> Int {
  if @is_loss { -@count.value() } else { @count.value() }
}

inline fn Change.applied_to(self, held: Nat) -> Nat {
  claim result.value() == held.value() + @gain()

  if @is_loss { subtract(held, @count) } else { held.add(@count) }
}
