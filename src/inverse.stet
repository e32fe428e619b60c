// The true x that has a given value, which a backward example is compared with.
import big { power }
import ./curve { Curve, Fine, Places, fine, fine_places, fine_unit }

// Returns the x at which the curve is `value` units, correctly rounded to `x_places`.
pub fn true_x(curve: Curve, places: Places, value: Int, x_places: Size) -> Fine {
  spec last_place = power(10, fine_places - x_places)

  require x_places < fine_places
  claim fine(curve.first) <= result <= fine(curve.last)
  claim result % last_place == 0 and encloses(curve, places, value, result, last_place / 2)

  unit = fine_unit(x_places)
  var low = fine(curve.first) / unit, high = fine(curve.last) / unit
  while low < high {
    invariant low <= high and fine(curve.first) <= low * unit and high * unit <= fine(curve.last)
    invariant is_from(curve, places, value, low * unit - unit / 2)
    invariant is_up_to(curve, places, value, high * unit + unit / 2)

    middle = (low + high) / 2

    // The only rational values are at whole numbers, so a halfway point never has exactly this one.
    halfway = curve.fine_value(middle * unit + unit / 2).in_units(places)
    is_past_x = halfway.is_at_least(value) else panic("the series is too rough to round x")
    if is_past_x { high = middle } else { low = middle + 1 }
  }

  low * unit
}

// The true x for this value is within `error` of x.
pub spec fn encloses(curve: Curve, places: Int, value: Int, x: Int, error: Int) -> Bool {
  is_from(curve, places, value, x - error) and is_up_to(curve, places, value, x + error)
}

// Both curves rise, so the true x is no less than an x that has a smaller value, and no more than
// one that has a larger. It's never beyond the whole table's ends, but may be beyond a part's.
pub spec fn is_from(curve: Curve, places: Int, value: Int, x: Int) -> Bool {
  x <= fine(curve.first) or curve.true_fine_value(x).in_units(places).at_most(value, 1)
}

pub spec fn is_up_to(curve: Curve, places: Int, value: Int, x: Int) -> Bool {
  x >= fine(curve.last) or curve.true_fine_value(x).in_units(places).at_least(value, 1)
}
