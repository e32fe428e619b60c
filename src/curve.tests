import ./interval { natural }
import ./range { whole }
import ./spacing { sections }

test "rounded values match the printed tables of old" {
  expect Curve.log.rounded(2 * one, 7) == natural(3010300)
  expect Curve.log.rounded(7 * one, 14) == natural(84509804001426)
  expect Curve.log.rounded(10 * one, 5) == natural(100000)
  expect Curve.sin.rounded(45 * one, 10) == natural(7071067812)
  expect Curve.sin.rounded(30 * one, 1) == natural(5)
  expect Curve.sin.rounded(0, 18) == natural(0)
}

// The expected digits come from mpmath.
test "a curve has the right value at an x of 24 places" {
  expect Curve.log.fine_value(9_876543210987654321098765).in_units(30).nearest()
    == natural(994604968162151965677358425916)
  expect Curve.sin.fine_value(76_543210987654321098765432).in_units(30).nearest()
    == natural(972545702275096200617729545904)
}

test "a value gets more bits until its rounding is settled" {
  curve = each(Curve.all)
  expect curve.value_by(Series.new(16), 3 * one).in_units(18).nearest() is none
  expect curve.rounded_from(Series.new(16), 3 * one, 18) == curve.rounded(3 * one, 18)
}

type Order = Int where 1 <= it <= 8
type Position = Int where 0 <= it <= 900

test "a derivative's bound holds the differences" (curve: Curve, order: Order, at: Position) {
  step = curve.widest_step / 10
  from = curve.first + at * step
  var column = List.filled_by(order + 1, k => curve.value(from + k * step).low.to_integer())
  for _ in 0..order {
    column = List.filled_by(column.size - 1, k => column[k + 1].sub(column[k]))
  }

  bound = curve.derivative_bound(order, step, from, from + order * step)
  expect column[0].magnitude.compare(bound.high) <= 0
}

test "the derivatives' bounds are no looser than they need to be" {
  // 1 / (4 ln 10), 7! / ln 10, (pi / 180)^2 / 2 and pi / 180
  expect Curve.log.derivative_bound(2, one, 2 * one, 3 * one).in_units(6).ceiling()
    == natural(108574)
  expect Curve.log.derivative_bound(8, one, one, 3 * one).ceiling() == natural(2189)
  expect Curve.sin.derivative_bound(2, one, 0, 30 * one).in_units(9).ceiling() == natural(152309)
  expect Curve.sin.derivative_bound(1, one, 0, 30 * one).in_units(6).ceiling() == natural(17454)
}

// An eighth difference at the finest steps is too small for the standard series to measure.
const fine_series = Series.new(512)

test "in every table, the eighth differences at each section's ends are within their bound" {
  (curve, places) = (each(Curve.all), each(1..=max_places))
  for section in sections(whole(curve), places) {
    last_x = section.to - 8 * section.step
    if last_x < section.from { continue }
    bound = curve.derivative_bound(8, section.step, section.from, section.to)
    for x in [section.from, last_x] {
      var column =
        List.filled_by(9, k => curve.value_by(fine_series, x + k * section.step).low.to_integer())
      for _ in 0..8 {
        column = List.filled_by(column.size - 1, k => column[k + 1].sub(column[k]))
      }

      expect column[0].magnitude.compare(bound.high.shl(fine_series.bits - bound.bits)) <= 0
    }
  }
}
