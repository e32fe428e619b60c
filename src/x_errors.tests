import math { pi }
import ./curve { Curve, fine_one, max_places, one }
import ./helpers { Mark, between }
import ./range { whole }

test "five-place logarithms list four errors in x" {
  (tenth, unit) = (one / 10, fine_one / 100_000)
  expect errors_in_x(whole(:log), 5, 150) == [
    XError { from: 10 * tenth, to: 14 * tenth, error: 5 * unit },
    XError { from: 14 * tenth, to: 28 * tenth, error: 10 * unit },
    XError { from: 28 * tenth, to: 57 * tenth, error: 20 * unit },
    XError { from: 57 * tenth, to: 100 * tenth, error: 50 * unit },
  ]
}

test "a width that would pass the table's end is measured back from it" {
  expect errors_in_x(whole(:sin), 1, 101) == [
    XError { from: 0, to: 49 * one, error: 10 * fine_one },
    XError { from: 49 * one, to: 63 * one, error: 20 * fine_one },
    XError { from: 63 * one, to: 90 * one, error: 50 * fine_one },
  ]
}

test "a part's last width is measured back from its own end" {
  expect errors_in_x(Range { curve: :sin, from: 48 * one, to: 52 * one }, 1, 101)
    == [XError { from: 48 * one, to: 52 * one, error: 10 * fine_one }]
}

test "a width can be wider than the part, even at the start of the curve" {
  expect errors_in_x(Range { curve: :sin, from: 0, to: one }, 1, 101)
    == [XError { from: 0, to: one, error: 10 * fine_one }]
  expect errors_in_x(Range { curve: :log, from: one, to: 11 * one / 10 }, 1, 101)
    == [XError { from: one, to: 11 * one / 10, error: fine_one / 2 }]
}

// The rule for a piece that ends at x, in floating point. Its formulas avoid subtracting close
// values.
fn modeled_rise(range: Range, x: F64, width: F64) -> F64 {
  end = F64(range.to) / F64(one)
  match range.curve {
    :log => (width / if width > end - x { end - width } else { x }).log1p() / F64(10).ln()
    :sin => {
      middle_to_top = if width > end - x {
        90.0 - end + width / 2.0
      } else {
        90.0 - x - width / 2.0
      }

      2.0 * (middle_to_top * pi / 180.0).sin() * (width * pi / 360.0).sin()
    }
  }
}

fn check_against_model(range: Range, places: Places, stated: Hundredths) -> List<XError> {
  widths = List.filled_by(22, k => F64(10).powi(k - 20)).flat_map(w => [w, 2.0 * w, 5.0 * w])
  needed = F64(stated) / F64(10).powi(places + 2)
  var reached = range.from, previous: Fine = 0
  lines = errors_in_x(range, places, stated)
  for line in lines {
    expect line.from == reached and line.error != previous
    for from in line.from..line.to by range.curve.widest_step {
      x = F64(from + range.curve.widest_step) / F64(one)
      smallest =
        widths.first_where(w => modeled_rise(range, x, w) >= needed) else panic("50 is enough")
      expect (F64(line.error) / F64(fine_one) / smallest - 1.0).abs() < 1e-9
    }

    (reached, previous) = (line.to, line.error)
  }

  expect reached == range.to
  lines
}

test "each tenth or degree has the smallest round width that rises enough" {
  _ = check_against_model(whole(each(Curve.all)), each(1..=max_places), each(101, 150))
}

test "in a part, each tenth or degree has the smallest round width that rises enough" (
  curve: Curve,
  places: Places,
  a: Mark,
  b: Mark,
) {
  range = between(curve, a, b) else return
  _ = check_against_model(range, places, each(101, 150))
}

// The last line's error depends only on the end and the stated error, and those two stated errors
// give every width that it can have. So no part fails the check in Design.new.
test "wherever a part ends, its last entry's true x is within the last line's error" {
  set_time_limit(120s)
  (curve, places, stated) = (each(Curve.all), each(1..=max_places), each(101, 150))
  for end in 1..=90 {
    range = between(curve, end - 1, end) else panic("they differ")
    line = check_against_model(range, places, stated)[0]
    expect line.to == range.to and line.reaches_last_entry(range, places, range.last_entry(places))
  }
}

test "an error that stops short of the last entry's true x is noticed" {
  // sin 85 rounds to 1.00, whose true x is 90.
  range = Range { curve: :sin, from: 80 * one, to: 85 * one }
  line = XError { from: range.from, to: range.to, error: 5 * fine_one }
  expect line.reaches_last_entry(range, 2, 100)
  expect not XError { ..line, error: 2 * fine_one }.reaches_last_entry(range, 2, 100)
}
