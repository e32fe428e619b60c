// How far an x that's found by reading backwards can be from the true one.
import big { power }
import ./calculus { Stretches, is_concave, true_rise }
import ./curve { Argument, Curve, Fine, Places, fine, fine_places, fine_unit }
import ./inverse { encloses }
import ./ratio { Ratio, keeps_order, looser_bound }
import ./reading { Hundredths }

part proofs/x_errors

// An x that's found anywhere from `from` to `to`, both included, is within `error` of the true one.
pub data XError { from: Argument, to: Argument, error: Fine }

// Over its error's width, at its upper end, the curve rises by at least this many hundredths.
pub spec fn XError.allows_for(self, curve: Curve, places: Int, hundredths: Int) -> Bool {
  start = min(fine(@to), fine(curve.last) - @error)
  true_rise(curve, places, start, @error).at_least(hundredths, 1)
}

// The lines follow one another from the start of the curve's range, and stop at `end`.
pub spec fn lines_reach(lines: [XError], curve: Curve, end: Int) -> Bool {
  if lines.is_empty() { return end == curve.first }
  lines[0].from == curve.first
    and lines[lines.size - 1].to == end
    and every k in 1..lines.size { lines[k].from == lines[k - 1].to }
}

// These are 1, 2 or 5 times a power of ten, from the narrowest up to 50.
const round_widths: List<Fine> =
  List.filled_by(3 * fine_places + 3, k => [10, 20, 50][k % 3] * fine_unit(fine_places - k / 3))

// `stated` is the largest error that any section states. Each tenth or whole degree gets the
// smallest round width over which the curve rises by that much.
pub fn errors_in_x(curve: Curve, places: Places, stated: Hundredths) -> List<XError> {
  claim lines_reach(result, curve, curve.last)
  claim every line in result { line.allows_for(curve, places, stated) }

  // Both curves rise ever more slowly, so a width that was too small stays too small.
  var found = List<XError>(), choice = 0, from = curve.first
  while from < curve.last {
    invariant curve.first <= from <= curve.last and from % curve.widest_step == 0

    to = from + curve.widest_step
    while not rises_enough(curve, places, stated, to, round_widths[choice]) { choice += 1 }
    error = round_widths[choice]
    if edit found.last() is some(last) and last.error == error {
      last.to = to
    } else {
      found.push(XError { from, to, error })
    }

    from = to
  }

  found
}

// Measures from x to `width` beyond it, or over the table's last `width` if that would pass its
// end.
fn rises_enough(
  curve: Curve,
  places: Places,
  stated: Hundredths,
  x: Argument,
  width: Fine,
) -> Bool {
  claim result == XError { from: x, to: x, error: width }.allows_for(curve, places, stated)

  start = min(fine(x), fine(curve.last) - width)
  rise = curve.fine_value(start + width).minus(curve.fine_value(start))
  hundredths = rise.in_units(places).times(100)
  hundredths.is_at_least(stated) else panic("the series is too rough for the rise")
}
