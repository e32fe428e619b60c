// What a reader does between two rows, and how wrong the answer can be.
import ./calculus { Truth }
import ./curve { Step }

// An error, in hundredths of a unit of the last place.
pub type Hundredths = Int where 0 <= it <= 1000

// The curve is never further than this from the straight line between two rows.
pub const max_bend = 50
pub type Bend = Int where 0 <= it <= max_bend

// Rounding the entries costs half a unit, and so does rounding the correction.
pub fn stated_error(bend: Bend) -> Hundredths {
  claim result <= 150

  50 + 50 + bend
}

// The amount to add to a row's entry, for an argument that's `past` beyond the row. It's that
// fraction of the difference, rounded to a whole number, with halves going up.
pub fn correction(difference: Int, past: Int, step: Step) -> Int {
  require difference >= 0, 0 <= past <= step
  claim -step < 2 * (result * step - difference * past) <= step

  Int((2 * i128(difference) * past + step) / (2 * step))
}

// Reading backwards, this is the fraction of a step for a value that's `units` past a row's entry.
// It returns the numerator, with halves going up.
pub fn fraction_of_step(units: Int, difference: Int, denominator: Int) -> Int {
  require 0 <= units < difference < denominator
  claim -difference < 2 * (result * difference - units * denominator) <= difference

  Int((2 * i128(units) * denominator + difference) / (2 * i128(difference)))
}

// If both entries are correctly rounded, and the curve stays within `bend` of the straight line,
// then a reader's answer is within the stated error. `added` is their rounded product, and a half
// may have gone either way.
pub proof fn reading_is_within_stated_error(
  truth: Truth,
  entry: Int,
  difference: Int,
  past: Int,
  step: Step,
  added: Int,
  bend: Bend,
) {
  require truth.scale > 0, 0 <= past <= step
  require 2 * (added * step - difference * past).abs() <= step
  require 2 * (entry * truth.scale - truth.at_row).abs() <= truth.scale
  require 2 * ((entry + difference) * truth.scale - truth.at_next_row).abs() <= truth.scale
  require 100
      * (truth.at_row * (step - past) + truth.at_next_row * past - truth.between * step).abs()
    <= bend * truth.scale * step
  claim 100 * ((entry + added) * truth.scale - truth.between).abs()
    <= stated_error(bend) * truth.scale

  scale = truth.scale
  row_error = entry * scale - truth.at_row
  next_error = (entry + difference) * scale - truth.at_next_row
  rounding = added * step - difference * past
  sag = truth.at_row * (step - past) + truth.at_next_row * past - truth.between * step
  error = (entry + added) * scale - truth.between

  // The answer's error is a weighted mean of the entries' errors, plus the rounding and the bend.
  prove error * step == row_error * (step - past) + next_error * past + rounding * scale + sag
  scaled_bound(2 * row_error, scale, step - past)
  scaled_bound(2 * next_error, scale, past)
  scaled_bound(2 * rounding, step, scale)
}

// The fraction has as many places as the difference has digits. So rounding it costs no more than
// half a unit, just as rounding the product does in reading forwards.
pub proof fn backwards_undoes_forwards(
  units: Int,
  difference: Int,
  numerator: Int,
  denominator: Int,
  past: Int,
  step: Step,
) {
  require 0 <= difference < denominator,
    0 <= numerator <= denominator,
    past * denominator == numerator * step
  require 2 * (numerator * difference - units * denominator).abs() <= difference
  claim 0 <= past <= step and 2 * (units * step - difference * past).abs() <= step

  // It's the same rounding, scaled to the step.
  prove (units * step - difference * past) * denominator
    == (units * denominator - numerator * difference) * step
}

proof fn scaled_bound(value: Int, bound: Int, factor: Int) {
  require value.abs() <= bound, factor >= 0
  claim -bound * factor <= value * factor <= bound * factor
}

expect correction(382, 37, 100) == 141
expect correction(5, 1, 2) == 3
expect correction(382, 0, 100) == 0
expect correction(382, 100, 100) == 382

expect fraction_of_step(79, 213, 1000) == 371
expect fraction_of_step(1, 4, 10) == 3
expect fraction_of_step(0, 1, 10) == 0
expect fraction_of_step(8_726_646_258, 8_726_646_259, 10_000_000_000) == 9_999_999_999
