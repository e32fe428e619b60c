// How far an x that's found by reading backwards can be from the true one.
import ./curve { Argument, Curve, Fine, Places, fine, fine_places, fine_unit }
import ./reading { Hundredths }

// An x that's found anywhere from `from` to `to`, both included, is within `error` of the true one.
pub data XError { from: Argument, to: Argument, error: Fine }

// These are 1, 2 or 5 times a power of ten, from the narrowest up to 50.
const round_widths: List<Fine> =
  List.filled_by(3 * fine_places + 3, k => [10, 20, 50][k % 3] * fine_unit(fine_places - k / 3))

// `stated` is the largest error that any section states. Each tenth or whole degree gets the
// smallest round width over which the curve rises by that much.
pub fn errors_in_x(curve: Curve, places: Places, stated: Hundredths) -> List<XError> {
  // Both curves rise ever more slowly, so a width that was too small stays too small.
  var found = List<XError>(), choice = 0, from = curve.first
  while from < curve.last {
    to = from + curve.widest_step
    while not rises_enough(curve, places, stated, to, round_widths[choice]) { choice += 1 }
    error = round_widths[choice]
    if edit found.last() is some(last) and last.error == error {
      last.to = to
    } else {
      found.push(XError { from, to, error })
    }

    from = to
  }

  found
}

// Measures from x to `width` beyond it, or over the table's last `width` if that would pass its
// end.
fn rises_enough(
  curve: Curve,
  places: Places,
  stated: Hundredths,
  x: Argument,
  width: Fine,
) -> Bool {
  start = min(fine(x), fine(curve.last) - width)
  rise = curve.fine_value(start + width).minus(curve.fine_value(start))
  rise.in_units(places + 2).is_at_least(stated) else panic("the series is too rough for the rise")
}
