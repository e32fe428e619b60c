// The prose of a table: the instructions, and each section's heading and worked examples.
import ./curve { Curve, Places }
import ./digits { with_point }
import ./examples { BackwardExample, Example }
import ./inverse { true_x }
import ./layout { ExampleLines }
import ./range { Range, whole }
import ./reading { stated_error }
import ./rows { RowFormat }
import ./spacing { Section }
import ./x_errors { XError }
import ./x_text { argument_text, fine_text, shortest, shortest_fine }

pub fn title(range: Range, places: Places) -> Text {
  subject = match range.curve {
    :log => "COMMON LOGARITHMS"
    :sin => "SINES OF DEGREES"
  }

  name = "{subject} TO {places.with_noun("PLACE", "PLACES")}"
  if range == whole(range.curve) { return name }
  "{name}, FROM {shortest(range.from)} TO {shortest(range.to)}"
}

pub const instruction_lines = 13

// The lines that open the first page.
pub fn instructions(range: Range, places: Places) -> [Text; instruction_lines] {
  // A number past a part's end would lead to the closing row, and to a wrong answer.
  limit = if range == whole(range.curve) {
    ""
  } else {
    " (only for x from {shortest(range.from)} to {shortest(range.to)})"
  }

  beyond_the_table = match range.curve {
    :log => "For other numbers, move the point: log 10x = log x + 1."
    :sin => "Other angles: sin (180 - x) = sin x, sin (-x) = -sin x, cos x = sin (90 - x)."
  }

  [
    "",
    "Every entry is correctly rounded. Read down each column. Where an entry's first",
    "digits are blank, take them from the nearest full entry above it. Column d is",
    "the difference to the next entry, in units of {with_point("1", places)}.",
    "",
    "To read between rows{limit}:",
    "  1. Find the last row whose x is not above your number.",
    "  2. Work out exactly what fraction of a step your number is past that row.",
    "  3. Multiply the row's d by that fraction, and round to a whole number.",
    "  4. Add that many units to the row's entry.",
    "Your answer is then within the error stated for the section, which counts the",
    "bend of the curve, the rounding of the entries and your rounding in step 3.",
    beyond_the_table,
  ]
}

// This doesn't count the list of errors.
pub const backward_instruction_lines = 9

// The lines that follow the instructions, in a table that's also read backwards.
pub fn backward_instructions(
  curve: Curve,
  places: Places,
  last_entry: Int,
  errors: [XError],
) -> List<Text> {
  claim result.size == backward_instruction_lines + errors.size

  // A larger value would lead to the closing row, and to an x that's far outside its listed error.
  limit = if last_entry < Int(10).pow(places) { " (up to the last entry)" } else { "" }
  beyond_the_table = match curve {
    :log => [
      "For other logs, add or subtract 1s to reach 0 to 1. Move the point of x, and of",
      "its error, one place right for each 1 subtracted, or left for each 1 added.",
    ]
    :sin => [
      "For a negative sine, change the sign of x. 180 - x has the same sine as x, and",
      "90 - x has that value as its cosine.",
    ]
  }

  prose: List<Text> = [
    "",
    "To read backwards, from a value of {places.with_noun("place", "places")}{limit} to its x:",
    "  1. Find the last row whose entry is not above your value.",
    "  2. Count the units from that entry to your value.",
    "  3. Divide by the row's d, and round to as many places as d has digits.",
    "  4. Add that fraction of a step to the row's x. If it has no d, add nothing.",
    beyond_the_table[0],
    beyond_the_table[1],
    "If your value is exact, the x that you find has an error of at most:",
  ]

  prose + errors.map(error_line)
}

fn error_line(line: XError) -> Text {
  "    {shortest_fine(line.error)} for x from {shortest(line.from)} to {shortest(line.to)}"
}

pub fn heading(number: Int, section: Section) -> Text {
  error = with_point("{stated_error(section.bend)}", 2)
  range = "{shortest(section.from)} to {shortest(section.to)}"
  "Section {number}: x from {range} in steps of {shortest(section.step)}. Error at most {error} units."
}

const example_lines = 6
const backward_example_lines = 5

pub fn lines_of_examples(backwards: Bool) -> ExampleLines {
  example_lines + if backwards { backward_example_lines } else { 0 }
}

pub fn worked_example(format: RowFormat, example: Example) -> [Text; example_lines] {
  Example { x, hundredths, row_x, entry, difference, added } = example
  (curve, places) = (format.curve, format.places)
  row_name = argument_text(row_x, format.step_places)
  fraction = with_point("{hundredths}", 2)
  product = "{fraction} * {difference} = {with_point("{hundredths * difference}", 2)}, rounded"
  truth = with_point(curve.rounded(x, places + 2).decimal(), places + 2)

  width = width_of_labels(product.size)
  [
    "",
    "Example: {shortest(x)} is {fraction} of a step past the row for {row_name}.",
    sum_line("that row's entry", width, with_point("{entry}", places)),
    sum_line(product, width, "+{added}".pad_start(places + 2)),
    sum_line("{curve.name} {shortest(x)}", width, with_point("{example.answer()}", places)),
    sum_line("true value, to 2 more places", width, truth),
  ]
}

pub fn backward_example(
  format: RowFormat,
  example: BackwardExample,
) -> [Text; backward_example_lines] {
  BackwardExample { value, row_x, units, difference, found, .. } = example
  row_name = argument_text(row_x, format.step_places)
  fraction = with_point("{example.fraction.numerator}", example.fraction.places)
  x_places = example.fraction.places + format.step_places
  truth = true_x(format.curve, format.places, value, x_places + 2)

  // A count has no commas, as in column d. With them, the finest tables' lines wouldn't fit.
  distance = "{units} {if units == 1 { "unit" } else { "units" }}"
  fraction_label = if difference is some(d) {
    "{units} / {d}, rounded"
  } else {
    "no d, so add nothing"
  }

  found_label = "{row_name} + {fraction} * {shortest(format.section.step)}"
  width = width_of_labels(max(fraction_label.size, found_label.size))
  [
    "",
    "Backwards: {with_point("{value}", format.places)} is {distance} past the row for {row_name}.",
    sum_line(fraction_label, width, fraction),
    sum_line(found_label, width, fine_text(found, x_places)),
    sum_line("true x, to 2 more places", width, fine_text(truth, x_places + 2)),
  ]
}

// This has room for the longest label whose words never change, "true value, to 2 more places". So
// only labels with figures need measuring, and most examples have their numbers in the same column.
const min_label_width = 30

fn width_of_labels(longest: Size) -> Size { max(longest, min_label_width) + 2 }

fn sum_line(label: Str, label_width: Size, number: Str) -> Text {
  "    {label.pad_end(label_width)}{number}"
}
