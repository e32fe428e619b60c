// Proved lemmas about how near a Signed is to a value. Nothing here is assumed, and none of it is
// needed to read the theorems.
part of calculus

// It's no more than error / scale away from value / scale.
pub spec fn Signed.is_near(self, value: Int, error: Int, scale: Int) -> Bool {
  opaque

  (@top * scale - value * @bottom).abs() <= error * @bottom
}

pub proof fn is_within_more(a: Signed, limit: Ratio, more: Int) {
  require more >= 0, a.is_within(limit), limit.at_most(more, 1)
  claim a.is_within(fraction(more, 1))

  small_is_near_zero(a, limit, more, 1)
}

// Errors add up, both in a difference and in the sum that undoes it.
pub proof fn errors_add(
  a: Signed,
  b: Signed,
  p: Int,
  p_error: Int,
  q: Int,
  q_error: Int,
  scale: Int,
) {
  require b.is_near(q, q_error, scale)
  claim if a.is_near(p, p_error, scale) { a.minus(b).is_near(p - q, p_error + q_error, scale) }

  claim if a.minus(b).is_near(p, p_error, scale) { a.is_near(p + q, p_error + q_error, scale) } by {
    scaling_keeps_bound(b.top * scale - q * b.bottom, q_error * b.bottom, a.bottom)
    scaling_keeps_bound(
      a.top * scale - (p + q) * a.bottom,
      (p_error + q_error) * a.bottom,
      b.bottom,
    )
  }
}

pub proof fn small_is_near_zero(a: Signed, limit: Ratio, error: Int, scale: Int) {
  require scale > 0, a.is_within(limit), limit.at_most(error, scale)
  claim a.is_near(0, error, scale)
}

pub proof fn is_near_between_bounds(a: Ratio, value: Int, error: Int, scale: Int) {
  claim signed(a).is_near(value, error, scale)
    == (a.at_least(value - error, scale) and a.at_most(value + error, scale))
}

proof fn scaling_keeps_bound(value: Int, bound: Int, factor: Int) {
  require factor > 0
  claim (value.abs() <= bound) == (-bound * factor <= value * factor <= bound * factor)
}
