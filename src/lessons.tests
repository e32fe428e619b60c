import ./curve { one }

const section = Section { from: 11 * one / 10, to: 21 * one / 10, step: one / 100, bend: 45 }

expect title(:sin, 1) == "SINES OF DEGREES TO 1 PLACE"

expect heading(2, section)
  == "Section 2: x from 1.1 to 2.1 in steps of 0.01. Error at most 1.45 units."

test "a worked example" {
  expect worked_example(:log, 5, 1, section, [4139, 4532, 4922, 5308, 5690, 6070]) == [
    "",
    "Example: 1.1337 is 0.37 of a step past the row for 1.13.",
    "    that row's entry                0.05308",
    "    0.37 * 382 = 141.34, rounded       +141",
    "    log 1.1337                      0.05449",
    "    true value, to 2 more places    0.0544981",
  ]
}

test "a section of one row has an example too" {
  expect worked_example(:log, 5, 2, section, [4139, 4532])[1]
    == "Example: 1.1062 is 0.62 of a step past the row for 1.10."
}

// test/instructions.py follows these words, and checks where they lead.
test "the instructions, word for word" {
  expect instructions(:log, 5) == [
    "",
    "Every entry is correctly rounded. Read down each column. Where an entry's first",
    "digits are blank, take them from the nearest full entry above it. Column d is",
    "the difference to the next entry, in units of 0.00001.",
    "",
    "To read between rows:",
    "  1. Find the last row whose x is not above your number.",
    "  2. Work out exactly what fraction of a step your number is past that row.",
    "  3. Multiply the row's d by that fraction, and round to a whole number.",
    "  4. Add that many units to the row's entry.",
    "Your answer is then within the error stated for the section, which counts the",
    "bend of the curve, the rounding of the entries and your rounding in step 3.",
    "For other numbers, move the point: log 10x = log x + 1.",
  ]
  expect instructions(:sin, 5).last()
    == "Other angles: sin (180 - x) = sin x, sin (-x) = -sin x, cos x = sin (90 - x)."
}
