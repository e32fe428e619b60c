// The prose of a table: the instructions, and each section's heading and worked example.
import ./curve { Argument, Curve, Places }
import ./digits { with_point }
import ./layout { example_lines }
import ./reading { correction, stated_error }
import ./rows { argument_text, places_of }
import ./spacing { Section }

pub fn title(curve: Curve, places: Places) -> Text {
  subject = match curve {
    :log => "COMMON LOGARITHMS"
    :sin => "SINES OF DEGREES"
  }

  "{subject} TO {places.with_noun("PLACE", "PLACES")}"
}

pub const instruction_lines = 13

// The lines that open the first page.
pub fn instructions(curve: Curve, places: Places) -> [Text; instruction_lines] {
  beyond_the_table = match curve {
    :log => "For other numbers, move the point: log 10x = log x + 1."
    :sin => "Other angles: sin (180 - x) = sin x, sin (-x) = -sin x, cos x = sin (90 - x)."
  }

  [
    "",
    "Every entry is correctly rounded. Read down each column. Where an entry's first",
    "digits are blank, take them from the nearest full entry above it. Column d is",
    "the difference to the next entry, in units of {with_point("1", places)}.",
    "",
    "To read between rows:",
    "  1. Find the last row whose x is not above your number.",
    "  2. Work out exactly what fraction of a step your number is past that row.",
    "  3. Multiply the row's d by that fraction, and round to a whole number.",
    "  4. Add that many units to the row's entry.",
    "Your answer is then within the error stated for the section, which counts the",
    "bend of the curve, the rounding of the entries and your rounding in step 3.",
    beyond_the_table,
  ]
}

pub fn heading(number: Int, section: Section) -> Text {
  error = with_point("{stated_error(section.bend)}", 2)
  range = "{shortest(section.from)} to {shortest(section.to)}"
  "Section {number}: x from {range} in steps of {shortest(section.step)}. Error at most {error} units."
}

fn shortest(x: Argument) -> Text { argument_text(x, places_of(x)) }

// Successive sections' examples lie this many hundredths of a step past their rows.
const example_fractions = [37, 62, 85, 24]

// `entries` are those of the section's first panel, so the example's row is printed just below it.
pub fn worked_example(
  curve: Curve,
  places: Places,
  number: Int,
  section: Section,
  entries: [Int],
) -> [Text; example_lines] {
  require entries.size >= 2

  // The fourth row usually has blank digits, so the example shows how to read those too.
  row = min(3, entries.size - 2)
  row_x = section.from + row * section.step
  row_name = argument_text(row_x, places_of(section.step))
  hundredths = example_fractions[(number - 1) % example_fractions.size]
  fraction = with_point("{hundredths}", 2)
  past = section.step * hundredths / 100
  wanted = "{curve.name} {shortest(row_x + past)}"

  difference = entries[row + 1] - entries[row]
  added = correction(difference, past, section.step)
  product = "{fraction} * {difference} = {with_point("{hundredths * difference}", 2)}, rounded"
  truth = with_point(curve.rounded(row_x + past, places + 2).decimal(), places + 2)

  width = max(product.size, 30) + 2
  [
    "",
    "Example: {shortest(row_x + past)} is {fraction} of a step past the row for {row_name}.",
    sum_line("that row's entry", width, with_point("{entries[row]}", places)),
    sum_line(product, width, "+{added}".pad_start(places + 2)),
    sum_line(wanted, width, with_point("{entries[row] + added}", places)),
    sum_line("true value, to 2 more places", width, truth),
  ]
}

fn sum_line(label: Str, label_width: Size, number: Str) -> Text {
  "    {label.pad_end(label_width)}{number}"
}
