// Exact fractions that aren't negative. Only claims use them, to say what the true values are.
import big { power }

pub spec data Ratio { top: Int, bottom: Int } where top >= 0 and bottom > 0

// No definition here has a negative value or divides by zero. The limits only make this total.
pub spec fn fraction(top: Int, bottom: Int) -> Ratio {
  Ratio { top: max(top, 0), bottom: max(bottom, 1) }
}

pub spec fn Ratio.plus(self, other: Ratio) -> Ratio {
  opaque
  Ratio { top: @top * other.bottom + other.top * @bottom, bottom: @bottom * other.bottom }
}

pub spec fn Ratio.minus(self, other: Ratio) -> Ratio {
  opaque
  fraction(@top * other.bottom - other.top * @bottom, @bottom * other.bottom)
}

pub spec fn Ratio.product(self, other: Ratio) -> Ratio {
  opaque
  Ratio { top: @top * other.top, bottom: @bottom * other.bottom }
}

pub spec fn Ratio.quotient(self, other: Ratio) -> Ratio {
  @product(fraction(other.bottom, other.top))
}

pub spec fn Ratio.times(self, factor: Int) -> Ratio { @product(fraction(factor, 1)) }
pub spec fn Ratio.over(self, divisor: Int) -> Ratio { @product(fraction(1, divisor)) }
pub spec fn Ratio.in_units(self, places: Int) -> Ratio { @times(power(10, places)) }

// These compare a fraction with bound / scale.
pub spec fn Ratio.at_least(self, bound: Int, scale: Int) -> Bool {
  opaque
  bound * @bottom <= @top * scale
}

pub spec fn Ratio.at_most(self, bound: Int, scale: Int) -> Bool {
  opaque
  @top * scale <= bound * @bottom
}

// No other whole number is nearer.
pub spec fn Ratio.rounds_to(self, whole: Int) -> Bool {
  @at_least(2 * whole - 1, 2) and @at_most(2 * whole + 1, 2)
}

pub proof fn bounds_of_sum(a: Ratio, b: Ratio, p: Int, q: Int, scale: Int) {
  claim if a.at_least(p, scale) and b.at_least(q, scale) { a.plus(b).at_least(p + q, scale) }
  claim if a.at_most(p, scale) and b.at_most(q, scale) { a.plus(b).at_most(p + q, scale) }
}

pub proof fn bounds_of_difference(a: Ratio, b: Ratio, p: Int, q: Int, scale: Int) {
  require scale > 0
  claim if a.at_least(p, scale) and b.at_most(q, scale) {
    a.minus(b).at_least(max(p - q, 0), scale)
  }

  claim if a.at_most(p, scale) and b.at_least(q, scale) { a.minus(b).at_most(max(p - q, 0), scale) }

  keeps_order(p * a.bottom, a.top * scale, b.bottom)
  keeps_order(q * b.bottom, b.top * scale, a.bottom)
}

pub proof fn bounds_of_product(a: Ratio, b: Ratio, p: Int, s: Int, q: Int, t: Int) {
  require p >= 0, s >= 0, q >= 0, t >= 0
  claim if a.at_least(p, s) and b.at_least(q, t) { a.product(b).at_least(p * q, s * t) }

  claim if a.at_most(p, s) and b.at_most(q, t) { a.product(b).at_most(p * q, s * t) }
}

// The bound p / s can be replaced by a looser one, q / t.
pub proof fn looser_bound(a: Ratio, p: Int, s: Int, q: Int, t: Int) {
  require s > 0, t > 0
  claim if a.at_least(p, s) and q * s <= p * t { a.at_least(q, t) }
  claim if a.at_most(p, s) and p * t <= q * s { a.at_most(q, t) }
}

pub proof fn keeps_order(a: Int, b: Int, factor: Int) {
  require factor > 0
  claim (a <= b) == (a * factor <= b * factor)
  claim (b <= a) == (b * factor <= a * factor)
}
