// Ties a choice's chance to the random number that's drawn for it. Nothing here is compiled.
import ./bits { random_below }
import ./ratio { Ratio, over }

// Of the numbers below `total`, an option holds the `count` that start at `first`.
pub spec data Tickets { first: Int, count: Int, total: Int }

// One option's tickets, if they're dealt out in order and each option gets its count.
pub spec fn dealt(counts: [Int], option: Int) -> Tickets {
  first = counts[..option.clamp(0, counts.size)].sum()
  Tickets { first, count: counts.get(option) else 0, total: counts.sum() }
}

// Whether the call that makes this claim drew just one number, below the total, and got one of
// these tickets.
pub spec fn has_won(tickets: Tickets) -> Bool {
  random_below.calls.size == 1
    and last random_below(limit, _) returned number
    and limit.value() == tickets.total
    and 0 <= number.value() - tickets.first < tickets.count
}

// The chance of that, if the number is uniform.
pub spec fn Tickets.chance(self) -> Ratio { over(@count, @total) }

// Each ticket is a number that can be drawn, and no other option holds it. So an option that's only
// taken when it has won is taken for exactly `count` of the `total` numbers.
pub proof fn tickets_do_not_overlap(counts: [Int], option: Int, later: Int) {
  require every count in counts { count >= 0 }
  require 0 <= option < later < counts.size

  spec (low, high) = (dealt(counts, option), dealt(counts, later))
  claim 0 <= low.first and low.first + low.count <= high.first
  claim high.first + high.count <= high.total
}
