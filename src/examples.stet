// Does each section's worked examples as a reader would. lessons.stet puts them into words.
import ./curve { Argument, Fine, fine }
import ./reading { correction, fraction_of_step }
import ./rows { RowFormat }

// Successive sections' examples lie this many hundredths of a step past their rows.
const example_fractions = [37, 62, 85, 24]

// A reading at x, which is `hundredths` of a step past the row at `row_x`.
pub data Example {
  x: Argument,
  hundredths: Int,
  row_x: Argument,
  entry: Int,
  difference: Int,
  added: Int,
}

// `entries` are those of the section's first panel, so the example's row is printed just below it.
pub fn Example.new(format: RowFormat, section_number: Int, entries: [Int]) -> Example {
  require entries.size >= 2

  // The fourth row usually has blank digits, so the example shows how to read those too.
  row = min(3, entries.size - 2)
  (row_x, entry) = (format.x_of(row), entries[row])
  difference = entries[row + 1] - entry
  hundredths = example_fractions[(section_number - 1) % example_fractions.size]
  past = format.section.step * hundredths / 100
  added = correction(difference, past, format.section.step)
  Example { x: row_x + past, hundredths, row_x, entry, difference, added }
}

pub fn Example.answer(self) -> Int { @entry + @added }

// A backward reading of `value`, which is `units` past the entry of the row at `row_x`.
pub data BackwardExample {
  value: Int,
  row_x: Argument,
  units: Int,
  difference: Int?,  // the closing row has none
  fraction: Fraction,
  found: Fine,
}

// A fraction of a step, which is numerator / 10^places.
pub data Fraction { numerator: Int, places: Size }

// Where entries repeat, this starts from the last of them, which in a part may be the closing row.
pub fn BackwardExample.new(format: RowFormat, value: Int, entries: [Int]) -> BackwardExample {
  row = entries.find_last_where(entry => entry <= value) else panic("the example has a row")
  (row_x, units) = (format.x_of(row), value - entries[row])
  difference = difference_at(format, row, entries)
  fraction = rounded_fraction(units, difference)
  past = fine(format.section.step) * fraction.numerator / Int(10).pow(fraction.places)
  BackwardExample { value, row_x, units, difference, fraction, found: fine(row_x) + past }
}

fn difference_at(format: RowFormat, row: Int, entries: [Int]) -> Int? {
  if format.is_closing_row(row) { return none }
  next = entries.get(row + 1) else panic("the first panel has an entry above the example's answer")
  next - entries[row]
}

// It has as many places as the difference has digits. With no difference, there's nothing to add.
fn rounded_fraction(units: Int, difference: Int?) -> Fraction {
  divisor = difference else return Fraction { numerator: 0, places: 0 }
  places = "{divisor}".size
  Fraction { numerator: fraction_of_step(units, divisor, Int(10).pow(places)), places }
}
