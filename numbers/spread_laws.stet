// The counts that a Spread stands for. Nothing here is compiled.
part of odds

// The tickets that it gives each option, if they have these weights.
spec fn Spread.counts(self, weights: [Int], scale: Int) -> [Int] {
  decreases weights.size
  claim result.size == weights.size

  match self {
    :few(tickets) if tickets.size == weights.size =>
      range_list(0, weights.size).map(at => count_of(tickets[at], weights[at], scale))
    :halves(Halves { middle, first, second, .. }) if 0 < middle < weights.size =>
      first.counts(weights[..middle], scale) + second.counts(weights[middle..], scale)
    else => scaled(weights, scale)
  }
}

// Whether it has the right form for these weights, and each `in_first` is right.
spec fn Spread.fits(self, weights: [Int], scale: Int) -> Bool {
  decreases weights.size

  (every weight in weights { weight >= 0 }) and match self {
    :unchanged => true
    :few(tickets) => tickets.size == weights.size
    :halves(Halves { middle, in_first, first, second }) => 0 < middle < weights.size
      and in_first.value() == first.counts(weights[..middle], scale).sum()
      and first.fits(weights[..middle], scale)
      and second.fits(weights[middle..], scale)
  }
}

spec fn count_of(held: Nat?, weight: Int, scale: Int) -> Int { held?.value() else scale * weight }

// The counts of the options from `start` on, where `changed` has those that have changed.
pub spec fn counts_with(changed: Map<Int, Nat>, weights: [Int], scale: Int, start: Int) -> [Int] {
  range_list(0, weights.size).map(at => count_of(changed.get(start + at), weights[at], scale))
}

proof fn no_count_is_negative(spread: Spread, weights: [Int], scale: Int) {
  require spread.fits(weights, scale), scale >= 0
  decreases weights.size
  claim every count in spread.counts(weights, scale) { count >= 0 }

  if spread is :halves(Halves { middle, first, second, .. }) {
    no_count_is_negative(first, weights[..middle], scale)
    no_count_is_negative(second, weights[middle..], scale)
  }
}

proof fn scaling_scales_the_sum(counts: [Int], factor: Int) {
  claim scaled(counts, factor).sum() == factor * counts.sum()

  if counts.size > 0 { scaling_scales_the_sum(counts[1..], factor) }
}
