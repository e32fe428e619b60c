// The theorems of calculus that the proofs take as given. Each is a condition of the claims that
// need it, since the prover has no real numbers. curve.tests and spacing.tests measure them.
import ./curve { Argument, Curve, Step }
import ./ratio { Ratio, keeps_order, looser_bound }

// An exact fraction that may be negative.
pub spec data Signed { top: Int, bottom: Int } where bottom > 0

pub spec fn signed(a: Ratio) -> Signed { Signed { top: a.top, bottom: a.bottom } }

pub spec fn Signed.minus(self, other: Signed) -> Signed {
  opaque

  Signed { top: @top * other.bottom - other.top * @bottom, bottom: @bottom * other.bottom }
}

pub spec fn Signed.is_within(self, limit: Ratio) -> Bool {
  opaque

  @top.abs() * limit.bottom <= limit.top * @bottom
}

// A curve's true values at even steps, in units of the last place.
pub spec data Column { curve: Curve, places: Int, step: Step }

// The forward difference of this order at x. Order 0 is the value itself.
pub spec fn Column.difference(self, order: Int, x: Int) -> Signed {
  decreases order

  if order <= 0 { return signed(@curve.true_value(x).in_units(@places)) }
  @difference(order - 1, x + @step).minus(@difference(order - 1, x))
}

// A row at x, somewhere in a range that a derivative is bounded over.
pub spec data Spot { x: Int, step: Step, places: Size, from: Argument, to: Argument }

// A difference of any order is at most step^order times the largest derivative of that order.
pub spec fn mean_value_theorem(curve: Curve, order: Int) -> Bool {
  opaque

  every spot: Spot { difference_is_bounded(curve, order, spot) }
}

pub spec fn difference_is_bounded(curve: Curve, order: Int, spot: Spot) -> Bool {
  opaque

  Spot { x, step, places, from, to } = spot
  largest = curve.largest_derivative(order, step, from, to).in_units(places)
  is_in_range = curve.first <= from <= x and x + order * step <= to
  not is_in_range or Column { curve, places, step }.difference(order, x).is_within(largest)
}

// It's no more than error / scale away from value / scale.
pub spec fn Signed.is_near(self, value: Int, error: Int, scale: Int) -> Bool {
  opaque

  (@top * scale - value * @bottom).abs() <= error * @bottom
}

// Errors add up, both in a difference and in the sum that undoes it.
pub proof fn errors_add(
  a: Signed,
  b: Signed,
  p: Int,
  p_error: Int,
  q: Int,
  q_error: Int,
  scale: Int,
) {
  require b.is_near(q, q_error, scale)
  claim if a.is_near(p, p_error, scale) { a.minus(b).is_near(p - q, p_error + q_error, scale) } by {
    scaled_bound(a.top * scale - p * a.bottom, p_error * a.bottom, b.bottom)
    scaled_bound(b.top * scale - q * b.bottom, q_error * b.bottom, a.bottom)
  }

  claim if a.minus(b).is_near(p, p_error, scale) { a.is_near(p + q, p_error + q_error, scale) } by {
    scaled_bound(b.top * scale - q * b.bottom, q_error * b.bottom, a.bottom)
    scaled_bound(a.top * scale - (p + q) * a.bottom, (p_error + q_error) * a.bottom, b.bottom)
  }
}

pub proof fn small_is_near_zero(a: Signed, limit: Ratio, error: Int, scale: Int) {
  require scale > 0, a.is_within(limit), limit.at_most(error, scale)
  claim a.is_near(0, error, scale)

  size = Ratio { top: a.top.abs(), bottom: a.bottom }
  prove size.at_most(limit.top, limit.bottom)
  looser_bound(size, limit.top, limit.bottom, error, scale)
}

pub proof fn is_near_between_bounds(a: Ratio, value: Int, error: Int, scale: Int) {
  claim signed(a).is_near(value, error, scale)
    == (a.at_least(value - error, scale) and a.at_most(value + error, scale))
}

proof fn scaled_bound(value: Int, bound: Int, factor: Int) {
  require factor > 0
  claim (value.abs() <= bound) == (-bound * factor <= value * factor <= bound * factor)

  keeps_order(value, bound, factor)
  keeps_order(-bound, value, factor)
}
