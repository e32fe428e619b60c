import ./curve { Argument, Fine, fine, max_places }
import ./helpers { true_entry }
import ./inverse { true_x }
import ./range { whole }

// So a whole table's refusal only ever offers fewer places.
test "in a whole table, more places never take fewer pages" {
  (curve, backwards) = (each(Curve.all), each(false, true))
  expect List.filled_by(max_places, k => Design(whole(curve), k + 1, backwards).pages).is_sorted()
}

test "three places fit on one page, with their instructions" {
  expect Design(whole(each(Curve.all)), 3, backwards: false).pages == 1
}

test "reading backwards changes no section, step or row" {
  (curve, places) = (each(Curve.all), each(1..=max_places))
  expect Design(whole(curve), places, backwards: true).sections.map(placed => placed.format)
    == Design(whole(curve), places, backwards: false).sections.map(placed => placed.format)
}

fn Design.entry(self, x: Argument) -> Int { true_entry(@range.curve, x, @places) }

// Follows the instructions with the entries that the pages would have, without printing them.
fn Design.read_backwards(self, value: Int, halves: Round) -> Fine {
  if value == @entry(@range.to) { return fine(@range.to) }
  placed =
    @sections.last_where(placed => @entry(placed.section.from) <= value) else panic("0 has a row")
  step = placed.section.step
  var row = placed.section.from, above = placed.section.to
  while row + step < above {
    middle = row + (above - row) / step / 2 * step
    if @entry(middle) <= value { row = middle } else { above = middle }
  }

  difference = @entry(above) - @entry(row)
  denominator = Int(10).pow("{difference}".size)
  numerator = (value - @entry(row)).mul_div(denominator, difference, halves)
    else panic("it's below the denominator")
  fine(row) + fine(step) / denominator * numerator
}

// test/backwards.py reads the shorter tables from their pages.
test "in the longest tables, an x that's found near any edge is within its listed error" {
  set_time_limit(120s)
  design = Design(whole(each(Curve.all)), each(13..=max_places), backwards: true)
  errors = design.x_errors else panic("it's read backwards")
  edges = design.sections.map(placed => placed.section.from) + errors.map(line => line.to)
  for edge in edges {
    for offset in [-987_654_321, -54_321, -7, -1, 0, 1, 54_321] {
      value = design.entry(edge) + offset
      if value < 0 or value > design.entry(design.range.to) { continue }
      truth = true_x(design.range.curve, design.places, value, 23)
      for halves in [Round.half_up, Round.half_down] {
        found = design.read_backwards(value, halves)
        lines = errors.filter(line => fine(line.from) <= found <= fine(line.to))
        expect lines.size >= 1 and lines.all(line => (found - truth).abs() < line.error)
      }
    }
  }
}
