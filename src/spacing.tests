import math { pi }
import ./curve { max_places }
import ./helpers { Mark, between }
import ./range { whole }

test "five-place logarithms have four sections, with ever wider steps" {
  // The bend is 10^5 step^2 / (8 x^2 ln 10) units, at each section's first x.
  tenth = one / 10
  expect sections(whole(:log), 5) == [
    Section { from: 10 * tenth, to: 11 * tenth, step: one / 200, bend: 14 },
    Section { from: 11 * tenth, to: 21 * tenth, step: one / 100, bend: 45 },
    Section { from: 21 * tenth, to: 53 * tenth, step: one / 50, bend: 50 },
    Section { from: 53 * tenth, to: 100 * tenth, step: one / 20, bend: 49 },
  ]
}

test "a sine's rows narrow toward 90 degrees, where it bends most" {
  expect sections(whole(:sin), 4) == [Section { from: 0, to: 90 * one, step: one, bend: 39 }]
  expect sections(whole(:sin), 5).map(section => (section.to / one, section.step))
    == [(7, one), (31, one / 2), (90, one / 5)]
}

test "in every table, the sections cover the range once" {
  curve = each(Curve.all)
  var reached = curve.first
  for section in sections(whole(curve), each(1..=max_places)) {
    expect section.from == reached
    expect section.from % section.step == 0
    reached = section.to
  }

  expect reached == curve.last
}

// Measures how far the curve is above the chord, halfway between two rows.
fn measured_bend(curve: Curve, places: Places, x: Argument, step: Step) -> Int {
  ends = curve.value(x).plus(curve.value(x + step))
  gap = curve.value(x + step / 2).minus(ends.over(2))
  gap.in_units(places + 2).ceiling().to_integer().to_int() else panic("it's small")
}

test "in every table, the real bend at each section's ends is within the stated one" {
  (curve, places) = (each(Curve.all), each(1..=max_places))
  for section in sections(whole(curve), places) {
    expect measured_bend(curve, places, section.from, section.step) <= section.bend
    expect measured_bend(curve, places, section.to - section.step, section.step) <= section.bend
  }
}

// The rule for spacing, in floating point: step^2 / 8 times the largest second derivative over the
// tenth or the degree that starts at `from`, in units of the last place.
fn modeled_bend(curve: Curve, places: Places, from: Argument, step: Int) -> F64 {
  x = F64(from) / F64(one)
  curvature = match curve {
    :log => 1.0 / (x * x * F64(10).ln())
    :sin => (pi / 180.0).powi(2) * (x + 1.0).to_radians().sin()
  }

  (F64(step) / F64(one)).powi(2) / 8.0 * curvature * F64(10).powi(places)
}

// Rows that are too close are still accurate, but they'd get a table refused that should fit.
test "in every table, each tenth or degree has the widest round step that its bend allows" {
  (curve, places) = (each(Curve.all), each(1..=max_places))
  steps = List.filled_by(13, k => Int(10).pow(k)).flat_map(power => [power, 2 * power, 5 * power])
  for section in sections(whole(curve), places) {
    for from in section.from..section.to by curve.widest_step {
      widest = steps.last_where(step => {
        step <= curve.widest_step and modeled_bend(curve, places, from, step) <= 0.5
      })

      expect widest == section.step
    }
  }
}

test "a part has the whole table's steps, and the bend of its own rows" (
  curve: Curve,
  places: Places,
  a: Mark,
  b: Mark,
) {
  range = between(curve, a, b) else return
  found = sections(range, places)
  expect found.map(section => (Int(section.from), Int(section.to), section.step))
    == sections(whole(curve), places)
      .filter(section => section.from < range.to and section.to > range.from)
      .map(section => (max(section.from, range.from), min(section.to, range.to), section.step))

  for section in found {
    most_bent = if curve == :log { section.from } else { section.to - curve.widest_step }
    expect F64(section.bend)
      == (100.0 * modeled_bend(curve, places, most_bent, section.step)).ceil()
  }
}
