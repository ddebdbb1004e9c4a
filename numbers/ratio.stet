// Schoolbook fractions, in which the claims are written. Nothing here is compiled.

pub spec data Ratio { top: Int, bottom: Int }

pub spec fn over(top: Int, bottom: Int) -> Ratio { Ratio { top, bottom } }

// Whether these are the same number. It's false if either divides by 0.
pub spec fn Ratio.equals(self, other: Ratio) -> Bool {
  @bottom > 0 and other.bottom > 0 and @top * other.bottom == other.top * @bottom
}

pub spec fn Ratio.plus(self, other: Ratio) -> Ratio {
  over(@top * other.bottom + other.top * @bottom, @bottom * other.bottom)
}

pub spec fn Ratio.minus(self, other: Ratio) -> Ratio {
  over(@top * other.bottom - other.top * @bottom, @bottom * other.bottom)
}

pub spec fn Ratio.times(self, other: Ratio) -> Ratio {
  over(@top * other.top, @bottom * other.bottom)
}

pub proof fn cancel(factor: Int, a: Int, b: Int) {
  require factor > 0, factor * a == factor * b
  claim a == b
}
