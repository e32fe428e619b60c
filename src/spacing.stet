// Divides a curve's range into sections, each with the widest rows that its bend allows.
import ./curve { Argument, Curve, Places, Step, one }
import ./interval { Interval }
import ./reading { Bend }

// Its rows are at from, from + step and so on. The row at `to` belongs to the next section.
pub data Section { from: Argument, to: Argument, step: Step, bend: Bend }
  where from < to and (to - from) % step == 0

// Steps are 1, 2 or 5 times a power of ten, so that a reader can divide by one in their head.
const round_steps: List<Step> =
  List.filled_by(37, k => [10, 5, 2][k % 3] * one / Int(10).pow(k / 3 + 1))

// The spacing may change at every multiple of the widest step: each tenth, or each whole degree.
pub fn sections(curve: Curve, places: Places) -> List<Section> {
  var found = List<Section>()
  for from in curve.first..curve.last by curve.widest_step {
    stretch = widest_rows(curve, places, from, from + curve.widest_step)
    if edit found.last() is some(last) and last.step == stretch.step {
      last = Section { ..last, to: stretch.to, bend: max(last.bend, stretch.bend) }
    } else {
      found.push(stretch)
    }
  }

  found
}

fn widest_rows(curve: Curve, places: Places, from: Argument, to: Argument) -> Section {
  curvature = curve.derivative_bound(2, one, from, to)
  for step in round_steps {
    if step > curve.widest_step { continue }
    if allowed_bend(curvature, places, step) is some(bend) {
      return Section { from, to, step, bend }
    }
  }

  panic("the finest step is fine enough for 18 places")
}

// A curve strays from a chord by at most step^2 / 8 times its second derivative. Returns that,
// rounded up, or none if it's too much.
fn allowed_bend(curvature: Interval, places: Places, step: Step) -> Bend? {
  bend = curvature.in_units(places + 2).times(step).times(step).over(one).over(8 * one)
  Bend.of(try bend.ceiling().to_integer().to_int())
}
