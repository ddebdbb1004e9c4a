// How a choice's tickets are spread among its options. A count for each option of a wide choice
// would be too dear, since a count is as long as the longest path below. So the options are halved
// until they're few, and only the halves that have changed are kept. A change makes new halves on
// the way to its option, and shares all the others.
part of odds

// A range of options.
type Spread =
  | unchanged        // Each unit of weight has `scale` tickets.
  | few(List<Nat?>)  // The count of each option that has changed. The others are unchanged.
  | halves(Halves)

data Halves { in_first: Nat, first: Frozen<Spread>, second: Frozen<Spread> }

// Returns the spread of the options from `start` on, and all that they hold if any has changed.
fn Spread.of(weights: [Int], scale: Nat, changed: Map<Int, Nat>, start: Size) -> (Spread, Nat?) {
  proved require every weight in weights { weight >= 0 }
  decreases weights.size

  spec counts = counts_with(changed, weights, scale.value(), start)
  claim result.0.fits(weights, scale.value()) and result.0.counts(weights, scale.value()) == counts
  claim if result.1 is some(total) { total.value() == counts.sum() } else { result.0 is :unchanged }

  if weights.size <= few_options {
    tickets: List<Nat?> = List.filled_by(weights.size, at => changed.get(start + at))
    if tickets.all(held => held is none) { return (:unchanged, none) }
    var total = Nat.zero()
    for at, held in tickets {
      invariant total.value() == counts[..at].sum()

      total = total.add(held else unchanged_tickets(weights[at], scale))
    }

    return (:few(tickets), total)
  }

  middle = weights.size / 2
  (first, in_first) = Spread.of(weights[..middle], scale, changed, start)
  (second, in_second) = Spread.of(weights[middle..], scale, changed, start + middle)
  if in_first is none and in_second is none { return (:unchanged, none) }

  proof scaling_scales_the_sum(weights[..middle], scale.value())
  proof scaling_scales_the_sum(weights[middle..], scale.value())
  prove counts
    == first.counts(weights[..middle], scale.value())
      + second.counts(weights[middle..], scale.value())
  held = in_first else unchanged_total(weights[..middle], scale)
  total = held.add(in_second else unchanged_total(weights[middle..], scale))
  (:halves(Halves { in_first: held, first: Frozen.of(first), second: Frozen.of(second) }), total)
}

// Returns the option that holds a ticket.
fn Spread.holder(self, weights: [Int], scale: Nat, take ticket: Nat) -> Int {
  proved require @fits(weights, scale.value())
  decreases weights.size

  // Each option holds a run of tickets that's as long as its count.
  spec counts = @counts(weights, scale.value())
  claim 0 <= result < counts.size
    and 0 <= (old ticket).value() - counts[..result].sum() < counts[result]

  middle = weights.size / 2
  match self {
    :unchanged => unchanged_holder(weights, scale, ticket)
    :few(tickets) => {
      for option, held in tickets {
        invariant ticket.value() == (old ticket).value() - counts[..option].sum()

        rest = match held {
          some(count) => ticket.checked_sub(count)
          none => ticket.checked_sub(unchanged_tickets(weights[option], scale))
        }

        ticket = rest else return option
      }

      panic("the ticket isn't below the total")
    }
    :halves(halves) => match ticket.checked_sub(halves.in_first) {
      none => halves.first.holder(weights[..middle], scale, ticket)
      some(rest) => middle + halves.second.holder(weights[middle..], scale, rest)
    }
  }
}

fn unchanged_holder(weights: [Int], scale: Nat, ticket: Nat) -> Int {
  spec counts = scaled(weights, scale.value())
  claim 0 <= result < counts.size and 0 <= ticket.value() - counts[..result].sum() < counts[result]

  units = ticket.div_rem(scale) else panic("no scale is 0")
  option = holder_of(weights, units.quotient)
  proof scaling_scales_the_sum(weights[..option], scale.value())
  prove counts[..option] == scaled(weights[..option], scale.value())
  option
}

// Returns it after an option has lost some tickets, or else gained them.
fn Spread.changing(take self, weights: [Int], scale: Nat, option: Int, change: Change) -> Spread {
  proved require @fits(weights, scale.value()) and 0 <= option < weights.size
  decreases weights.size

  spec before = (old self).counts(weights, scale.value())
  claim result.fits(weights, scale.value())
  claim result.counts(weights, scale.value())
    == before.with_item_at(option, before[option] + change.gain())

  if weights.size <= few_options {
    var tickets: List<Nat?> = if take self is :few(kept) {
      kept
    } else {
      List.filled(weights.size, none)
    }

    held = tickets[option].take() else unchanged_tickets(weights[option], scale)
    tickets[option] = change.applied_to(held)
    return :few(tickets)
  }

  middle = weights.size / 2
  var halves = if take self is :halves(kept) { kept } else { unchanged_halves(weights, scale) }
  if option < middle {
    halves.in_first = change.applied_to(halves.in_first)
    halves.first =
      Frozen.of((copy halves.first.value).changing(weights[..middle], scale, option, change))
  } else {
    halves.second = Frozen.of(
      (copy halves.second.value).changing(weights[middle..], scale, option - middle, change)
    )
  }

  :halves(halves)
}

fn unchanged_halves(weights: [Int], scale: Nat) -> Halves {
  proved require weights.size > few_options and every weight in weights { weight >= 0 }
  claim Spread.halves(result).fits(weights, scale.value())
  claim Spread.halves(result).counts(weights, scale.value()) == scaled(weights, scale.value())

  proof scaling_scales_the_sum(weights[..weights.size / 2], scale.value())
  unchanged = Frozen.of(Spread.unchanged)
  Halves {
    in_first: unchanged_total(weights[..weights.size / 2], scale),
    first: unchanged,
    second: unchanged,
  }
}

// Returns it with each ticket split into this many.
fn Spread.split(self, weights: [Int], scale: Nat, parts: Nat) -> Spread {
  proved require @fits(weights, scale.value())
  decreases weights.size

  spec finer = scale.value() * parts.value()
  claim result.fits(weights, finer)
  claim result.counts(weights, finer) == scaled(@counts(weights, scale.value()), parts.value())

  middle = weights.size / 2
  match self {
    :unchanged => :unchanged
    :few(tickets) => :few(tickets.map(held => held?.mul(parts)))
    :halves(halves) => {
      first = Frozen.of(halves.first.split(weights[..middle], scale, parts))
      second = Frozen.of(halves.second.split(weights[middle..], scale, parts))
      proof scaling_scales_the_sum(
        halves.first.counts(weights[..middle], scale.value()),
        parts.value(),
      )
      :halves(Halves { in_first: halves.in_first.mul(parts), first, second })
    }
  }
}

// The tickets of one option that hasn't changed.
pub fn unchanged_tickets(weight: Int, scale: Nat) -> Nat {
  claim result.value() == scale.value() * weight

  scale.mul(Nat.from_u64(u64(weight)))
}

fn unchanged_total(weights: [Int], scale: Nat) -> Nat { scale.mul(total_of(weights)) }

// Some tickets that an option loses, or else gains.
data Change { count: read Nat, is_loss: Bool }

spec fn Change.gain(self) -> Int {
  if @is_loss { -@count.value() } else { @count.value() }
}

fn Change.applied_to(self, held: Nat) -> Nat {
  claim result.value() == held.value() + @gain()

  if @is_loss { subtract(held, @count) } else { held.add(@count) }
}
