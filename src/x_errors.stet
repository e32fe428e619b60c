// How far an x that's found by reading backwards can be from the true one.
import big { power }
import ./calculus { Climb, Stretches, is_concave, is_rising, true_rise }
import ./curve { Argument, Fine, Places, fine, fine_places, fine_unit }
import ./inverse { is_from, is_up_to }
import ./range { Range }
import ./ratio { Ratio, keeps_order, looser_bound }
import ./reading { Hundredths }

part proofs/x_errors

// An x that's found anywhere from `from` to `to`, both included, is within `error` of the true one.
pub data XError { from: Argument, to: Argument, error: Fine }

// Over its error's width, at its upper end, the curve rises by at least this many hundredths.
pub spec fn XError.allows_for(self, range: Range, places: Int, hundredths: Int) -> Bool {
  opaque

  start = max(min(fine(@to), fine(range.to) - @error), fine(range.curve.first))
  true_rise(range.curve, places, start, @error).at_least(hundredths, 1)
}

// If a part's last entry was rounded up, its true x is past the part's end, where the curve is
// flatter than anywhere that was measured. This says that it's still within the line's error.
pub spec fn XError.allows_for_last_entry(self, range: Range, places: Int, entry: Int) -> Bool {
  opaque

  @to < range.to or is_up_to(range.curve, places, entry, fine(range.to) + @error)
}

// The lines follow one another from `start`, and stop at `end`.
pub spec fn lines_reach(lines: [XError], start: Int, end: Int) -> Bool {
  if lines.is_empty() { return end == start }
  lines[0].from == start
    and lines[lines.size - 1].to == end
    and every k in 1..lines.size { lines[k].from == lines[k - 1].to }
}

// These are 1, 2 or 5 times a power of ten, from the narrowest up to 50.
const round_widths: List<Fine> =
  List.filled_by(3 * fine_places + 3, k => [10, 20, 50][k % 3] * fine_unit(fine_places - k / 3))

// `stated` is the largest error that any section states. Each tenth or whole degree gets the
// smallest round width over which the curve rises by that much.
pub fn errors_in_x(range: Range, places: Places, stated: Hundredths) -> List<XError> {
  claim lines_reach(result, range.from, range.to)
  claim every line in result { line.allows_for(range, places, stated) }

  // Both curves rise ever more slowly, so a width that was too small stays too small.
  var found = List<XError>(), choice = 0, from = range.from
  while from < range.to {
    invariant range.from <= from <= range.to and from % range.curve.widest_step == 0

    to = from + range.curve.widest_step
    while not rises_enough(range, places, stated, to, round_widths[choice]) { choice += 1 }
    error = round_widths[choice]
    if edit found.last() is some(last) and last.error == error {
      last.to = to
    } else {
      found.push(XError { from, to, error })
    }

    from = to
  }

  found
}

// Measures from x to `width` beyond it, or over the table's last `width` if that would pass its
// end. That may begin before a part does, but not before the whole table.
fn rises_enough(
  range: Range,
  places: Places,
  stated: Hundredths,
  x: Argument,
  width: Fine,
) -> Bool {
  claim result == XError { from: x, to: x, error: width }.allows_for(range, places, stated)

  curve = range.curve
  start = max(min(fine(x), fine(range.to) - width), fine(curve.first))
  rise = curve.fine_value(start + width).minus(curve.fine_value(start))
  hundredths = rise.in_units(places).times(100)
  hundredths.is_at_least(stated) else panic("the series is too rough for the rise")
}

pub fn XError.reaches_last_entry(self, range: Range, places: Places, entry: Int) -> Bool {
  claim if result { @allows_for_last_entry(range, places, entry) }

  beyond = fine(range.to) + @error
  @to < range.to
    or beyond >= fine(range.curve.last)
    or range.curve.fine_value(beyond).in_units(places).is_at_least(entry) == true
}
