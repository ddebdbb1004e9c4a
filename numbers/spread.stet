// How a choice's tickets are spread among its options. A count for each option of a wide choice
// would be too dear, since a count is as long as the longest path below. So the options are halved
// until they're few, and only the halves that have changed are kept. A change makes new halves on
// the way to its option, and shares all the others.
part of odds

// A range of options.
type Spread =
  | even             // Each unit of weight has `scale` tickets.
  | few(List<Nat?>)  // The count of each option that has changed. The others are even.
  | halves(Halves)

data Halves { in_first: Nat, first: Frozen<Spread>, second: Frozen<Spread> }

// Whether it gives options with these weights these counts.
spec fn Spread.gives(self, counts: [Int], weights: [Int], scale: Int) -> Bool {
  decreases weights.size

  if counts.size != weights.size { return false }
  middle = weights.size / 2
  match self {
    :even => counts == scaled(weights, scale)
    :few(tickets) => tickets.size == weights.size <= few_options
      and every at, held in tickets { counts[at] == count_of(held, weights[at], scale) }
    :halves(halves) => weights.size > few_options
      and halves.in_first.value() == counts[..middle].sum()
      and halves.first.gives(counts[..middle], weights[..middle], scale)
      and halves.second.gives(counts[middle..], weights[middle..], scale)
  }
}

spec fn count_of(held: Nat?, weight: Int, scale: Int) -> Int { held?.value() else scale * weight }

// The counts of the options from `start` on, where `changed` has each that isn't even.
pub spec fn counts_with(changed: Map<Int, Nat>, weights: [Int], scale: Int, start: Int) -> [Int] {
  range_list(0, weights.size).map(at => count_of(changed.get(start + at), weights[at], scale))
}

// Returns the spread of the options from `start` on, and all that they hold if any has changed.
fn Spread.of(weights: [Int], scale: Nat, changed: Map<Int, Nat>, start: Size) -> (Spread, Nat?) {
  decreases weights.size

  if weights.size <= few_options {
    tickets: List<Nat?> = List.filled_by(weights.size, at => changed.get(start + at))
    if tickets.all(held => held is none) { return (:even, none) }
    var total = Nat.zero()
    for at, held in tickets {
      total = total.add(held else even_tickets(weights[at], scale))
    }

    return (:few(tickets), total)
  }

  middle = weights.size / 2
  (first, in_first) = Spread.of(weights[..middle], scale, changed, start)
  (second, in_second) = Spread.of(weights[middle..], scale, changed, start + middle)
  if in_first is none and in_second is none { return (:even, none) }

  held = in_first else even_total(weights[..middle], scale)
  total = held.add(in_second else even_total(weights[middle..], scale))
  (:halves(Halves { in_first: held, first: Frozen.of(first), second: Frozen.of(second) }), total)
}

// Returns the option that holds a ticket.
fn Spread.holder(self, weights: [Int], scale: Nat, take ticket: Nat) -> Int {
  decreases weights.size

  middle = weights.size / 2
  match self {
    :even => holder_of(weights, (ticket.div_rem(scale) else panic("no scale is 0")).quotient)
    :few(tickets) => {
      for option, held in tickets {
        rest = match held {
          some(count) => ticket.checked_sub(count)
          none => ticket.checked_sub(even_tickets(weights[option], scale))
        }

        ticket = rest else return option
      }

      panic("the ticket isn't below the total")
    }
    :halves(halves) => match ticket.checked_sub(halves.in_first) {
      none => halves.first.holder(weights[..middle], scale, ticket)
      some(rest) => middle + halves.second.holder(weights[middle..], scale, rest)
    }
  }
}

// Returns it after an option has lost some tickets, or else gained them.
fn Spread.changing(take self, weights: [Int], scale: Nat, option: Int, change: Change) -> Spread {
  decreases weights.size

  if weights.size <= few_options {
    var tickets: List<Nat?> = if take self is :few(kept) {
      kept
    } else {
      List.filled(weights.size, none)
    }

    held = tickets[option].take() else even_tickets(weights[option], scale)
    tickets[option] = change.applied_to(held)
    return :few(tickets)
  }

  middle = weights.size / 2
  var halves = if take self is :halves(kept) { kept } else { even_halves(weights, scale) }
  if option < middle {
    halves.in_first = change.applied_to(halves.in_first)
    halves.first =
      Frozen.of((copy halves.first.value).changing(weights[..middle], scale, option, change))
  } else {
    halves.second = Frozen.of(
      (copy halves.second.value).changing(weights[middle..], scale, option - middle, change)
    )
  }

  :halves(halves)
}

fn even_halves(weights: [Int], scale: Nat) -> Halves {
  even = Frozen.of(Spread.even)
  Halves { in_first: even_total(weights[..weights.size / 2], scale), first: even, second: even }
}

// Returns it with each ticket split into this many.
fn Spread.split(self, parts: Nat) -> Spread {
  match self {
    :even => :even
    :few(tickets) => :few(tickets.map(held => held?.mul(parts)))
    :halves(halves) => :halves(Halves {
      in_first: halves.in_first.mul(parts),
      first: Frozen.of(halves.first.split(parts)),
      second: Frozen.of(halves.second.split(parts)),
    })
  }
}

// The tickets of one option that hasn't changed, and of several.
fn even_tickets(weight: Int, scale: Nat) -> Nat { scale.mul(Nat.from_u64(u64(weight))) }
fn even_total(weights: [Int], scale: Nat) -> Nat { scale.mul(total_of(weights)) }

// Some tickets that an option loses, or else gains.
data Change { count: read Nat, is_loss: Bool }

fn Change.applied_to(self, held: Nat) -> Nat {
  if @is_loss { subtract(held, @count) } else { held.add(@count) }
}
