// The four theorems of calculus that the proofs take as given, since the prover has no real
// numbers: mean_value_theorem, chord_theorem, is_concave and is_rising. Each is a condition of the
// claims that need it. They come first, and the rest of this file defines the terms that they use.
//
// Nothing in this file is proved. curve.tests and spacing.tests measure the bounds that come from
// the theorems, but nothing runs these statements. Read any change with care: a false one would
// make those claims say nothing, and no test would fail. What is proved is in proofs/calculus.stet.
import ./curve { Argument, Curve, Fine, Places, Step, fine, one }
import ./ratio { Ratio, fraction }

part proofs/calculus

// ---- The theorems, which are assumed ----

// A difference of any order is at most step^order times the largest derivative of that order.
pub spec fn mean_value_theorem(curve: Curve, order: Int) -> Bool {
  opaque

  every spot: Spot { difference_is_bounded(curve, order, spot) }
}

pub spec fn difference_is_bounded(curve: Curve, order: Int, spot: Spot) -> Bool {
  opaque

  Spot { x, step, places, from, to } = spot
  largest = curve.largest_derivative(order, step, from, to).in_units(places)
  is_in_range = curve.first <= from <= x and x + order * step <= to
  not is_in_range or Column { curve, places, step }.difference(order, x).is_within(largest)
}

// A curve strays from a chord by at most step^2 / 8 times its largest second derivative.
pub spec fn chord_theorem(curve: Curve) -> Bool {
  opaque

  every spot: Spot { bend_is_bounded(curve, spot) }
}

pub spec fn bend_is_bounded(curve: Curve, spot: Spot) -> Bool {
  opaque

  Spot { x, step, places, from, to } = spot
  largest = largest_bend(curve.largest_derivative(2, one, from, to), places, step)
  is_in_range = curve.first <= from <= x and x + step <= to
  not is_in_range or Column { curve, places, step }.bends_within(x, largest)
}

// Within its table, a curve rises ever more slowly.
pub spec fn is_concave(curve: Curve) -> Bool {
  opaque

  every pair: Stretches { earlier_rises_as_much(curve, pair) }
}

pub spec fn earlier_rises_as_much(curve: Curve, pair: Stretches) -> Bool {
  opaque

  Stretches { earlier, later, width, places } = pair
  rise = true_rise(curve, places, later, width)
  is_in_range = fine(curve.first) <= earlier <= later and later + width <= fine(curve.last)
  not is_in_range or true_rise(curve, places, earlier, width).at_least(rise.top, rise.bottom)
}

// Within its table, a curve never falls. is_concave doesn't say so, since a Ratio can't be
// negative.
pub spec fn is_rising(curve: Curve) -> Bool {
  opaque

  every climb: Climb { later_is_as_high(curve, climb) }
}

pub spec fn later_is_as_high(curve: Curve, climb: Climb) -> Bool {
  opaque

  Climb { earlier, later, height, places } = climb
  is_in_range = fine(curve.first) <= earlier <= later <= fine(curve.last)
  not is_in_range
    or not curve.true_fine_value(earlier).in_units(places).at_least(height, 1)
    or curve.true_fine_value(later).in_units(places).at_least(height, 1)
}

// ---- The terms that they use ----

// An exact fraction that may be negative.
pub spec data Signed { top: Int, bottom: Int } where bottom > 0

pub spec fn signed(a: Ratio) -> Signed { Signed { top: a.top, bottom: a.bottom } }

pub spec fn Signed.minus(self, other: Signed) -> Signed {
  opaque

  Signed { top: @top * other.bottom - other.top * @bottom, bottom: @bottom * other.bottom }
}

pub spec fn Signed.is_within(self, limit: Ratio) -> Bool {
  opaque

  @top.abs() * limit.bottom <= limit.top * @bottom
}

// A curve's true values at even steps, in units of the last place.
pub spec data Column { curve: Curve, places: Int, step: Step }

pub spec fn Column.value(self, x: Int) -> Ratio { @curve.true_value(x).in_units(@places) }

// The forward difference of this order at x. Order 0 is the value itself.
pub spec fn Column.difference(self, order: Int, x: Int) -> Signed {
  decreases order

  if order <= 0 { return signed(@value(x)) }
  @difference(order - 1, x + @step).minus(@difference(order - 1, x))
}

// A row at x, somewhere in a range that a derivative is bounded over.
pub spec data Spot { x: Int, step: Step, places: Size, from: Argument, to: Argument }

// The true values at two rows and at a point between them, in units of the last place, as fractions
// over `scale`.
pub spec data Truth { scale: Int, at_row: Int, at_next_row: Int, between: Int }

pub spec fn Column.truth(self, x: Int, past: Int) -> Truth {
  claim result.scale > 0

  over_one_scale(@value(x), @value(x + @step), @value(x + past))
}

pub spec fn over_one_scale(at_row: Ratio, at_next_row: Ratio, between: Ratio) -> Truth {
  Truth {
    scale: at_row.bottom * at_next_row.bottom * between.bottom,
    at_row: at_row.top * at_next_row.bottom * between.bottom,
    at_next_row: at_row.bottom * at_next_row.top * between.bottom,
    between: at_row.bottom * at_next_row.bottom * between.top,
  }
}

// How far the straight line between two rows is above the curve, in hundredths of a unit.
pub spec fn Column.gap_to_chord(self, x: Int, past: Int) -> Signed {
  opaque

  truth = @truth(x, past)
  chord = truth.at_row * (@step - past) + truth.at_next_row * past
  Signed { top: 100 * (chord - truth.between * @step), bottom: truth.scale * @step }
}

// From the row at x to the next, the curve is within this many hundredths of the straight line.
pub spec fn Column.bends_within(self, x: Int, limit: Ratio) -> Bool {
  opaque

  every past in 0..=@step { @gap_to_chord(x, past).is_within(limit) }
}

// This is in hundredths of a unit.
pub spec fn largest_bend(second_derivative: Ratio, places: Int, step: Int) -> Ratio {
  second_derivative.in_units(places + 2).times(step).times(step).over(one).over(8 * one)
}

// How far the curve rises from x to x + width, in hundredths of a unit. Those are fine arguments.
pub spec fn true_rise(curve: Curve, places: Int, x: Int, width: Int) -> Ratio {
  curve.true_fine_value(x + width).minus(curve.true_fine_value(x)).in_units(places).times(100)
}

// Two stretches of the same width, by where they start.
pub spec data Stretches { earlier: Fine, later: Fine, width: Fine, places: Places }

// Two fine arguments, and a height in units of the last place.
pub spec data Climb { earlier: Fine, later: Fine, height: Int, places: Places }
