import ./curve { one }

const section = Section { from: 11 * one / 10, to: 21 * one / 10, step: one / 100, bend: 45 }

expect title(:sin, 1) == "SINES OF DEGREES TO 1 PLACE"

expect heading(2, section)
  == "Section 2: x from 1.1 to 2.1 in steps of 0.01. Error at most 1.45 units."

test "a worked example" {
  expect worked_example(:log, 5, 1, section, [4139, 4532, 4922, 5308, 5690, 6070]) == [
    "",
    "Example: 1.1337 is 0.37 of a step past the row for 1.13.",
    "    that row's entry                0.05308",
    "    0.37 * 382 = 141.34, rounded       +141",
    "    log 1.1337                      0.05449",
    "    true value, to 2 more places    0.0544981",
  ]
}

test "a section of one row has an example too" {
  expect worked_example(:log, 5, 2, section, [4139, 4532])[1]
    == "Example: 1.1062 is 0.62 of a step past the row for 1.10."
}
