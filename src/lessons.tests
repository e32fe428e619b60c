import ./curve { fine_one, one }

const section = Section { from: 11 * one / 10, to: 21 * one / 10, step: one / 100, bend: 45 }
const five_place_logs = RowFormat(:log, 5, section, closes_table: false)

fn first_example(format: RowFormat, section_number: Int, entries: [Int]) -> [Text; example_lines] {
  worked_example(format, Example(format, section_number, entries))
}

fn second_example(
  format: RowFormat,
  section_number: Int,
  entries: [Int],
) -> [Text; backward_example_lines] {
  answer = Example(format, section_number, entries).answer()
  backward_example(format, BackwardExample(format, answer, entries))
}

expect title(whole(:sin), 1) == "SINES OF DEGREES TO 1 PLACE"

expect title(Range { curve: :log, from: 2 * one, to: 22 * one / 10 }, 7)
  == "COMMON LOGARITHMS TO 7 PLACES, FROM 2 TO 2.2"

expect heading(2, section)
  == "Section 2: x from 1.1 to 2.1 in steps of 0.01. Error at most 1.45 units."

test "a worked example reads past the fourth row, and shows each step" {
  expect first_example(five_place_logs, 1, [4139, 4532, 4922, 5308, 5690, 6070]) == [
    "",
    "Example: 1.1337 is 0.37 of a step past the row for 1.13.",
    "    that row's entry                0.05308",
    "    0.37 * 382 = 141.34, rounded       +141",
    "    log 1.1337                      0.05449",
    "    true value, to 2 more places    0.0544981",
  ]
}

test "a section of one row has an example too" {
  expect first_example(five_place_logs, 2, [4139, 4532])[1]
    == "Example: 1.1062 is 0.62 of a step past the row for 1.10."
}

// test/instructions.py follows these words, and checks where they lead.
test "the instructions for reading between rows are right, word for word" {
  expect instructions(whole(:log), 5) == [
    "",
    "Every entry is correctly rounded. Read down each column. Where an entry's first",
    "digits are blank, take them from the nearest full entry above it. Column d is",
    "the difference to the next entry, in units of 0.00001.",
    "",
    "To read between rows:",
    "  1. Find the last row whose x is not above your number.",
    "  2. Work out exactly what fraction of a step your number is past that row.",
    "  3. Multiply the row's d by that fraction, and round to a whole number.",
    "  4. Add that many units to the row's entry.",
    "Your answer is then within the error stated for the section, which counts the",
    "bend of the curve, the rounding of the entries and your rounding in step 3.",
    "For other numbers, move the point: log 10x = log x + 1.",
  ]
  expect instructions(whole(:sin), 5).last()
    == "Other angles: sin (180 - x) = sin x, sin (-x) = -sin x, cos x = sin (90 - x)."
}

test "the backward instructions end with the errors in x" {
  errors = [
    XError { from: one, to: 14 * one / 10, error: fine_one / 20_000 },
    XError { from: 14 * one / 10, to: 10 * one, error: 10 * fine_one },
  ]
  expect backward_instructions(:log, 1, 10, errors) == [
    "",
    "To read backwards, from a value of 1 place to its x:",
    "  1. Find the last row whose entry is not above your value.",
    "  2. Count the units from that entry to your value.",
    "  3. Divide by the row's d, and round to as many places as d has digits.",
    "  4. Add that fraction of a step to the row's x. If it has no d, add nothing.",
    "For other logs, add or subtract 1s to reach 0 to 1. Move the point of x, and of",
    "its error, one place right for each 1 subtracted, or left for each 1 added.",
    "If your value is exact, the x that you find has an error of at most:",
    "    0.00005 for x from 1 to 1.4",
    "    10 for x from 1.4 to 10",
  ]
}

test "the backward instructions limit the value if the last entry is below 1" {
  (to, places, value) = each(
    (60, 18, "18 places (up to the last entry)"),
    (71, 1, "1 place (up to the last entry)"),
    (72, 1, "1 place"),
    (90, 18, "18 places"),
  )
  range = Range { curve: :sin, from: 20 * one, to: to * one }
  expect backward_instructions(:sin, places, range.last_entry(places), [])[1]
    == "To read backwards, from a value of {value} to its x:"
}

test "a backward example keeps its trailing zeros" {
  expect second_example(five_place_logs, 2, [4139, 4532, 4922, 5308, 5690, 6070]) == [
    "",
    "Backwards: 0.05545 is 237 units past the row for 1.13.",
    "    237 / 382, rounded              0.620",
    "    1.13 + 0.620 * 0.01             1.13620",
    "    true x, to 2 more places        1.1361875",
  ]
}

test "a backward example starts from the last of the entries that repeat" {
  degrees = Section { from: 0, to: 90 * one, step: one, bend: 1 }
  format = RowFormat(:sin, 1, degrees, closes_table: false)
  expect second_example(format, 1, [0, 0, 0, 1, 1, 1, 1, 1, 1, 2, 2]) == [
    "",
    "Backwards: 0.1 is 0 units past the row for 8.",
    "    0 / 1, rounded                  0.0",
    "    8 + 0.0 * 1                     8.0",
    "    true x, to 2 more places        5.739",
  ]
}

test "a backward example that reaches a part's closing row adds nothing" {
  degrees = Section { from: 80 * one, to: 85 * one, step: one, bend: 1 }
  format = RowFormat(:sin, 1, degrees, closes_table: true)
  expect second_example(format, 1, [10, 10, 10, 10, 10, 10]) == [
    "",
    "Backwards: 1.0 is 0 units past the row for 85.",
    "    no d, so add nothing            0",
    "    85 + 0 * 1                      85",
    "    true x, to 2 more places        90.00",
  ]
}

// The expected digits come from mpmath.
test "a long backward example lines up by its longest label" {
  finest = Section { from: 0, to: 3 * one, step: one / 2_000_000, bend: 50 }
  entries = [0, 8726646260, 17453292520, 26179938780, 34906585040]
  expect second_example(RowFormat(:sin, 18, finest, closes_table: false), 1, entries) == [
    "",
    "Backwards: 0.000000029408797896 is 3228859116 units past the row for 0.0000015.",
    "    3228859116 / 8726646260, rounded      0.3700000000",
    "    0.0000015 + 0.3700000000 * 0.0000005  0.00000168500000000",
    "    true x, to 2 more places              0.0000016849999999940",
  ]
}
