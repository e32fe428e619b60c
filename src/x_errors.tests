import math { pi }
import ./curve { fine_one, max_places, one }

test "five-place logarithms" {
  (tenth, unit) = (one / 10, fine_one / 100_000)
  expect errors_in_x(:log, 5, 150) == [
    XError { from: 10 * tenth, to: 14 * tenth, error: 5 * unit },
    XError { from: 14 * tenth, to: 28 * tenth, error: 10 * unit },
    XError { from: 28 * tenth, to: 57 * tenth, error: 20 * unit },
    XError { from: 57 * tenth, to: 100 * tenth, error: 50 * unit },
  ]
}

test "a width that would pass the table's end is measured back from it" {
  expect errors_in_x(:sin, 1, 101) == [
    XError { from: 0, to: 49 * one, error: 10 * fine_one },
    XError { from: 49 * one, to: 63 * one, error: 20 * fine_one },
    XError { from: 63 * one, to: 90 * one, error: 50 * fine_one },
  ]
}

// The rule for a piece that ends at x, in floating point. Its formulas avoid subtracting close
// values.
fn modeled_rise(curve: Curve, x: F64, width: F64) -> F64 {
  to_end = F64(curve.last / one) - x
  match curve {
    :log => (width / if width > to_end { 10.0 - width } else { x }).log1p() / F64(10).ln()
    :sin => {
      middle_to_end = if width > to_end { width / 2.0 } else { to_end - width / 2.0 }
      2.0 * (middle_to_end * pi / 180.0).sin() * (width * pi / 360.0).sin()
    }
  }
}

test "each tenth or degree has the smallest round width that rises enough" {
  (curve, places, stated) = (each(Curve.all), each(1..=max_places), each(101, 150))
  widths = List.filled_by(22, k => F64(10).powi(k - 20)).flat_map(w => [w, 2.0 * w, 5.0 * w])
  needed = F64(stated) / F64(10).powi(places + 2)
  var reached = curve.first, previous: Fine = 0
  for line in errors_in_x(curve, places, stated) {
    expect line.from == reached and line.error != previous
    for from in line.from..line.to by curve.widest_step {
      x = F64(from + curve.widest_step) / F64(one)
      smallest =
        widths.first_where(w => modeled_rise(curve, x, w) >= needed) else panic("50 is enough")
      expect (F64(line.error) / F64(fine_one) / smallest - 1.0).abs() < 1e-9
    }

    (reached, previous) = (line.to, line.error)
  }

  expect reached == curve.last
}
