// The functions that a table can list, their values, and bounds on their derivatives.
import big { Nat, power }
import ./exact
import ./interval { Interval }
import ./ratio { Ratio, fraction }
import ./series { Series }

// An entry is kept in units of its last place, in one Int.
pub const max_places = 18
pub type Places = Int where 1 <= it <= max_places

// Arguments are counted in trillionths, which is finer than any row or forward example needs.
pub const argument_places = 12
pub const one = 1_000_000_000_000

// This reaches past both tables' ends, since differences look a few rows ahead.
pub type Argument = Int where 0 <= it <= 99 * one
pub type Step = Int where 1 <= it <= one

// An x that's found from its value can have 21 places, so it's counted in trillionths of those.
pub const fine_places = 2 * argument_places
pub const fine_one: i128 = 1_000_000_000_000_000_000_000_000
pub type Fine = i128 where 0 <= it <= 99 * fine_one

pub fn fine(x: Argument) -> Fine { i128(x) * one }

// The last place of an x that has this many.
pub fn fine_unit(places: Size) -> Fine {
  require places <= fine_places
  claim result == power(10, fine_places - places)
  claim fine_one % result == 0 by { cases places }

  var unit: Fine = 1
  for _ in 0..fine_places - places { unit *= 10 }
  unit
}

pub table Curve | first: Argument | last: Argument | widest_step: Step {
  log           | one             | 10 * one       | one / 10
  sin           | 0               | 90 * one       | one
}

pub spec fn Curve.true_value(self, x: Int) -> Ratio {
  opaque

  @true_fine_value(x * one)
}

pub spec fn Curve.true_fine_value(self, x: Int) -> Ratio {
  opaque

  match self {
    :log => exact.log(x, fine_one, 0)
    :sin => exact.sine(x, fine_one)
  }
}

// `entry` is in units of the last place.
pub spec fn Curve.rounds_to(self, x: Int, places: Int, entry: Int) -> Bool {
  opaque

  @true_value(x).in_units(places).rounds_to(entry)
}

const standard_series = Series.new(256)

// Returns a narrow interval that holds the value at x.
pub fn Curve.value(self, x: Argument) -> Interval {
  claim result.holds(@true_value(x))

  @value_by(standard_series, x)
}

pub fn Curve.fine_value(self, x: Fine) -> Interval {
  claim result.holds(@true_fine_value(x))

  @fine_value_by(standard_series, x)
}

fn Curve.value_by(self, series: Series, x: Argument) -> Interval {
  claim result.holds(@true_value(x))

  @fine_value_by(series, fine(x))
}

fn Curve.fine_value_by(self, series: Series, x: Fine) -> Interval {
  claim result.holds(@true_fine_value(x))

  match self {
    :log => series.log(x, fine_one)
    :sin => series.sine(x, fine_one)
  }
}

// Returns the value at x, correctly rounded, in units of the last place.
pub fn Curve.rounded(self, x: Argument, places: Size) -> Nat {
  claim @rounds_to(x, places, result.value())

  @rounded_from(standard_series, x, places)
}

// The same, for the places that a table can have, where it fits in an Int.
pub fn Curve.entry(self, x: Argument, places: Places) -> Int {
  claim @rounds_to(x, places, result)

  @rounded(x, places).to_integer().to_int() else panic("18 places fit in an Int")
}

// The only rational values are 0, 1/2 and 1. With at least one place, none of those is a tie, so
// enough bits always settle the rounding.
fn Curve.rounded_from(self, series: Series, x: Argument, places: Size) -> Nat {
  require places >= 1
  claim @rounds_to(x, places, result.value())

  if @value_by(series, x).in_units(places).nearest() is some(rounded) { return rounded }
  @rounded_from(Series.new(2 * series.bits), x, places)
}

// step^order times the greatest size that the derivative of that order can have from `from` to
// `to`.
pub spec fn Curve.largest_derivative(self, order: Int, step: Int, from: Int, to: Int) -> Ratio {
  opaque

  factors = @derivative_factors(order, step, from)
  match self {
    :log => factors.quotient(exact.ln_10())
    :sin => if order % 2 == 0 and to < 90 * one {
      factors.product(@true_value(to))
    } else {
      factors
    }
  }
}

// (order - 1)! (step / from)^order for a logarithm, and the step in radians to that power for a
// sine.
spec fn Curve.derivative_factors(self, order: Int, step: Int, from: Int) -> Ratio {
  if order <= 0 { return fraction(1, 1) }
  earlier = @derivative_factors(order - 1, step, from)
  match self {
    :log => earlier.times(max(order - 1, 1)).times(step).over(from)
    :sin => earlier.product(exact.degree()).times(step).over(one)
  }
}

// The result's upper end is at least step^order times the size of that derivative, anywhere from
// `from` to `to`. By the mean value theorem, that also bounds the differences of that order.
pub fn Curve.derivative_bound(
  self,
  order: Size,
  step: Step,
  from: Argument,
  to: Argument,
) -> Interval {
  require order >= 1, @first <= from <= to
  claim result.holds(@largest_derivative(order, step, from, to))

  var bound = Interval.ratio(1, 1, standard_series.bits)
  match self {
    // The size is (order - 1)! / (x^order ln 10), which falls as x grows.
    :log => {
      for k in 0..order {
        invariant bound.holds(@derivative_factors(k, step, from))

        bound = bound.times(max(k, 1)).times(step).over(from)
      }

      bound.quotient(standard_series.ln_10)
    }

    // Each derivative brings a factor of one degree. An even one is a sine, which rises up to 90.
    :sin => {
      for k in 0..order {
        invariant bound.holds(@derivative_factors(k, step, from))

        bound = bound.product(standard_series.degree).times(step).over(one)
      }

      if order % 2 == 0 and to < 90 * one { bound.product(@value(to)) } else { bound }
    }
  }
}
