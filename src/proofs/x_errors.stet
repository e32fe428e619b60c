// Why a line's error holds for every x on it, and not just at its upper end.
part of x_errors

// If the curve at x is within `stated` hundredths of a value, that value's true x is within the
// line's error of x. The next lemma covers an error that reaches past a part's end.
pub proof fn XError.encloses_true_x(
  self,
  range: Range,
  places: Places,
  stated: Hundredths,
  x: Argument,
  value: Int,
) {
  spec curve = range.curve
  spec at_x = curve.true_value(x).in_units(places)

  require is_concave(curve), stated > 0, @allows_for(range, places, stated)
  require x <= @to, curve.first <= x <= range.to
  require at_x.at_least(100 * value - stated, 100), at_x.at_most(100 * value + stated, 100)

  claim is_from(curve, places, value, fine(x) - @error)
  claim if fine(x) + @error <= fine(range.to) { is_up_to(curve, places, value, fine(x) + @error) }

  (below, above) = (fine(x) - @error, fine(x) + @error)
  here = curve.true_fine_value(fine(x))
  if below > fine(curve.first) {
    @rises_as_much_earlier(range, places, stated, below)
    rise_passes_value(curve.true_fine_value(below), here, places, stated, value)
  }

  if above <= fine(range.to) {
    @rises_as_much_earlier(range, places, stated, fine(x))
    rise_passes_value(here, curve.true_fine_value(above), places, stated, value)
  }
}

// A value below the last entry has its true x before the end. The last entry is read as the end
// itself, and the line allows for that.
pub proof fn XError.holds_past_end(
  self,
  range: Range,
  places: Places,
  last_entry: Int,
  x: Argument,
  value: Int,
) {
  spec curve = range.curve

  require is_rising(curve), curve.rounds_to(range.to, places, last_entry)
  require @allows_for_last_entry(range, places, last_entry)
  require x <= @to, fine(x) + @error > fine(range.to)
  require value < last_entry or (value == last_entry and x == range.to)

  claim is_up_to(curve, places, value, fine(x) + @error)

  above = fine(x) + @error
  if value == last_entry or above >= fine(curve.last) { return }
  prove calculus.later_is_as_high(curve, Climb {
    earlier: fine(range.to),
    later: above,
    height: value,
    places,
  })
}

pub proof fn XError.allows_for_less(self, range: Range, places: Places, more: Int, less: Int) {
  require @allows_for(range, places, more), less <= more
  claim @allows_for(range, places, less)
}

proof fn XError.rises_as_much_earlier(self, range: Range, places: Places, stated: Int, x: Int) {
  spec curve = range.curve

  require is_concave(curve), @allows_for(range, places, stated)
  require fine(curve.first) <= x <= fine(@to), x + @error <= fine(range.to)

  claim true_rise(curve, places, x, @error).at_least(stated, 1)

  later = min(fine(@to), fine(range.to) - @error)
  prove calculus.earlier_rises_as_much(curve, Stretches {
    earlier: x,
    later,
    width: @error,
    places,
  })

  rise = true_rise(curve, places, later, @error)
  looser_bound(true_rise(curve, places, x, @error), rise.top, rise.bottom, stated, 1)
}

// If one end of a rise of `stated` hundredths is that close to a value, the other end reaches it.
proof fn rise_passes_value(low: Ratio, high: Ratio, places: Places, stated: Int, value: Int) {
  require stated > 0, high.minus(low).in_units(places).times(100).at_least(stated, 1)
  claim if low.in_units(places).at_least(100 * value - stated, 100) {
    high.in_units(places).at_least(value, 1)
  }

  claim if high.in_units(places).at_most(100 * value + stated, 100) {
    low.in_units(places).at_most(value, 1)
  }

  unit = power(10, places)
  (start, end) = (low.in_units(places), high.in_units(places))
  (bottoms, gap) = (low.bottom * high.bottom, high.top * low.bottom - low.top * high.bottom)
  prove stated * bottoms <= 100 * gap * unit
  keeps_order((100 * value - stated) * start.bottom, 100 * start.top, end.bottom)
  keeps_order(value * end.bottom, end.top, start.bottom)
}
