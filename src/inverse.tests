import ./curve { fine_one, max_places, one }
import ./helpers { true_entry }

fn digits_of_x(curve: Curve, places: Places, value: Int, x_places: Size) -> i128 {
  true_x(curve, places, value, x_places) / fine_unit(x_places)
}

// The expected digits come from mpmath.
test "a true x agrees with another calculator" {
  expect digits_of_x(:log, 5, 726, 8) == 1_01685727
  expect digits_of_x(:sin, 1, 1, 3) == 5_739
  expect digits_of_x(:sin, 2, 6, 3) == 3_440
  expect digits_of_x(:log, 18, 987654321098765432, 21) == 9719732687354200905756
  expect digits_of_x(:sin, 18, 999999999999999999, 21) == 89999999918971531545860
}

test "a true x is exact at the table's ends, and for a sine of one half" {
  (places, x_places) = (each(1, max_places), each(3, 21))
  whole = Int(10).pow(places)
  expect true_x(:log, places, 0, x_places) == fine_one
  expect true_x(:log, places, whole, x_places) == 10 * fine_one
  expect true_x(:sin, places, 0, x_places) == 0
  expect true_x(:sin, places, whole / 2, x_places) == 30 * fine_one
  expect true_x(:sin, places, whole, x_places) == 90 * fine_one
}

type Thousandths = Int where 0 <= it <= 9000

test "the true x of the curve's value at x is x" (curve: Curve, at: Thousandths) {
  x = curve.first + (curve.last - curve.first) / 9000 * at
  value = true_entry(curve, x, max_places)
  expect true_x(curve, max_places, value, 6) == fine(x)
}
