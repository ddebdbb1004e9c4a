// Schoolbook fractions, in which the claims are written. Nothing here is compiled.

pub spec data Ratio { top: Int, bottom: Int }

pub spec fn over(top: Int, bottom: Int) -> Ratio { Ratio { top, bottom } }

// Whether these are the same number. It's false if either divides by 0.
pub spec fn Ratio.equals(self, other: Ratio) -> Bool {
  @bottom > 0 and other.bottom > 0 and @top * other.bottom == other.top * @bottom
}

pub spec fn Ratio.plus(self, other: Ratio) -> Ratio {
  over(@top * other.bottom + other.top * @bottom, @bottom * other.bottom)
}

pub spec fn Ratio.minus(self, other: Ratio) -> Ratio {
  over(@top * other.bottom - other.top * @bottom, @bottom * other.bottom)
}

internal spec fn Ratio.negated(self) -> Ratio { over(-@top, @bottom) }

pub spec fn Ratio.times(self, other: Ratio) -> Ratio {
  over(@top * other.top, @bottom * other.bottom)
}

pub proof fn cancel(factor: Int, a: Int, b: Int) {
  require factor > 0, factor * a == factor * b
  claim a == b
}

pub proof fn equals_is_transitive(a: Ratio, b: Ratio, c: Ratio) {
  require a.equals(b), b.equals(c)
  claim a.equals(c)
}

pub proof fn equal_signs(a: Ratio, same_a: Ratio) {
  require a.equals(same_a)
  claim (a.top == 0) == (same_a.top == 0) and (a.top > 0) == (same_a.top > 0)
}

pub proof fn equal_differences(a: Ratio, b: Ratio, same_a: Ratio, same_b: Ratio) {
  require a.equals(same_a), b.equals(same_b)
  claim a.minus(b).equals(same_a.minus(same_b))
}

pub proof fn equal_sums(a: Ratio, b: Ratio, same_a: Ratio, same_b: Ratio) {
  require a.equals(same_a), b.equals(same_b)
  claim a.plus(b).equals(same_a.plus(same_b))
}

// If two parts keep their sum, one gains what the other loses.
pub proof fn parts_trade(a: Ratio, b: Ratio, new_a: Ratio, new_b: Ratio, moved: Ratio) {
  require a.bottom > 0, b.bottom > 0, new_a.bottom > 0, new_b.bottom > 0
  require moved.equals(b.minus(new_b))
  claim new_a.plus(new_b).equals(a.plus(b)) == new_a.minus(a).equals(moved)
}

// `after` is `before` and `change` together, whichever way that's put.
pub proof fn rearrange(before: Ratio, change: Ratio, after: Ratio) {
  require before.bottom > 0, change.bottom > 0, after.bottom > 0
  claim after.equals(before.plus(change)) == change.equals(after.minus(before))
  claim after.equals(before.minus(change)) == change.equals(before.minus(after))
}

pub proof fn equal_products(factor: Ratio, a: Ratio, same_a: Ratio) {
  require factor.bottom > 0, a.equals(same_a)
  claim factor.times(a).equals(factor.times(same_a))
}

// A share of `before`, less the same share of what has gone, is that share of `after`.
pub proof fn shares_subtract(
  share: Ratio,
  before: Ratio,
  after: Ratio,
  had: Ratio,
  lost: Ratio,
  has: Ratio,
) {
  require share.bottom > 0, before.bottom > 0, after.bottom > 0
  require had.equals(share.times(before)), lost.equals(share.times(before.minus(after)))
  require has.equals(had.minus(lost))
  claim has.equals(share.times(after))

  difference = share.times(before).minus(share.times(before.minus(after)))
  equals_is_transitive(has, had.minus(lost), difference)
}

// The same, for something that was added.
pub proof fn shares_add(
  share: Ratio,
  before: Ratio,
  after: Ratio,
  had: Ratio,
  gained: Ratio,
  has: Ratio,
) {
  require share.bottom > 0, before.bottom > 0, after.bottom > 0
  require had.equals(share.times(before)), gained.equals(share.times(after.minus(before)))
  require has.equals(had.plus(gained))
  claim has.equals(share.times(after))

  shares_subtract(share, before, after, had, over(-gained.top, gained.bottom), has)
}

// Whether these add up to no more than 1.
pub spec fn fit_in_one(a: Ratio, b: Ratio) -> Bool { a.plus(b).top <= a.plus(b).bottom }

pub spec fn Ratio.is_at_most(self, other: Ratio) -> Bool { @minus(other).top <= 0 }
pub spec fn Ratio.is_below(self, other: Ratio) -> Bool { not other.is_at_most(self) }

pub proof fn equal_parts_compare_alike(a: Ratio, same_a: Ratio, b: Ratio, same_b: Ratio) {
  require a.equals(same_a), b.equals(same_b)
  claim a.is_at_most(b) == same_a.is_at_most(same_b)

  equal_differences(a, b, same_a, same_b)
}

pub proof fn fitting_is_comparing(a: Ratio, b: Ratio) {
  claim fit_in_one(a, b) == b.is_at_most(over(1, 1).minus(a))
}

pub proof fn equal_parts_fit_alike(a: Ratio, same_a: Ratio, b: Ratio) {
  require a.equals(same_a), b.bottom > 0
  claim fit_in_one(a, b) == fit_in_one(same_a, b)

  prove a.plus(b).equals(same_a.plus(b))
}

// They still fit if `a` loses something, whether or not `b` gains it.
pub proof fn a_loss_still_fits(a: Ratio, b: Ratio, lost: Ratio, new_a: Ratio, new_b: Ratio) {
  require a.bottom > 0, b.bottom > 0, lost.bottom > 0, lost.top >= 0
  require new_a.equals(a.minus(lost)), new_b == b or new_b.equals(b.plus(lost))
  claim if fit_in_one(a, b) { fit_in_one(new_a, new_b) }

  equal_parts_fit_alike(new_a, a.minus(lost), new_b)
  if new_b != b {
    equal_parts_fit_alike(new_b, b.plus(lost), a.minus(lost))
    equal_parts_fit_alike(b.plus(lost).plus(a.minus(lost)), a.plus(b), over(0, 1))
  } else if fit_in_one(a, b) {
    prove a.plus(b).top * lost.bottom <= a.plus(b).bottom * lost.bottom
  }
}

// They also fit if `a` gains what `b` loses.
pub proof fn a_trade_still_fits(a: Ratio, b: Ratio, moved: Ratio, new_a: Ratio, new_b: Ratio) {
  require a.bottom > 0, b.bottom > 0, moved.bottom > 0, moved.top >= 0
  require new_a.equals(a.plus(moved)), new_b.equals(b.minus(moved))
  claim if fit_in_one(a, b) { fit_in_one(new_a, new_b) }

  a_loss_still_fits(b, a, moved, new_b, new_a)
}

// Two numbers keep their order if they both change by the same amount.
pub proof fn order_is_kept(a: Ratio, b: Ratio, change: Ratio, new_a: Ratio, new_b: Ratio) {
  require a.bottom > 0, b.bottom > 0, change.bottom > 0
  require new_a.equals(a.plus(change)), new_b.equals(b.plus(change))
  claim new_a.is_at_most(new_b) == a.is_at_most(b)

  equal_parts_compare_alike(new_a, a.plus(change), new_b, b.plus(change))
  equal_signs(a.plus(change).minus(b.plus(change)), a.minus(b))
}
