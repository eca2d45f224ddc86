// Rational numbers as school arithmetic defines them, for claims about fractions. Nothing here
// runs.

// It needn't be in lowest terms, so compare two with `is_equal_to` and not `==`.
pub spec data Rational { top: Int, bottom: Int } where bottom > 0

pub spec fn Rational.is_at_most(self, other: Rational) -> Bool {
  @top * other.bottom <= other.top * @bottom
}

pub spec fn Rational.is_below(self, other: Rational) -> Bool { not other.is_at_most(self) }

pub spec fn Rational.is_equal_to(self, other: Rational) -> Bool {
  @top * other.bottom == other.top * @bottom
}

pub spec fn Rational.plus(self, other: Rational) -> Rational {
  Rational { top: @top * other.bottom + other.top * @bottom, bottom: @bottom * other.bottom }
}

pub spec fn Rational.times(self, factor: Int) -> Rational {
  Rational { top: @top * factor, bottom: @bottom }
}

pub proof fn scaling_keeps_sign(a: Int, a_factor: Int, b: Int, b_factor: Int) {
  require a_factor > 0, b_factor > 0, a * a_factor == b * b_factor
  claim (a <= 0) == (b <= 0) and (a >= 0) == (b >= 0)
}

// Either of two equal numbers can stand in for the other in a comparison.
pub proof fn equals_compare_alike(a: Rational, b: Rational, other: Rational) {
  require a.is_equal_to(b)
  claim a.is_at_most(other) == b.is_at_most(other)
  claim other.is_at_most(a) == other.is_at_most(b)
  claim a.is_equal_to(other) == b.is_equal_to(other)
}

pub proof fn equals_add_alike(a: Rational, b: Rational, other: Rational) {
  require a.is_equal_to(b)
  claim a.plus(other).is_equal_to(b.plus(other))
  claim other.plus(a).is_equal_to(other.plus(b))
}
