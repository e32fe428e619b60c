// Divides a table's range into sections, each with the widest rows that its bend allows.
import ./calculus { Column, Spot, chord_theorem, largest_bend }
import ./curve { Argument, Curve, Places, Step, argument_places, one }
import ./interval { Interval }
import ./range { Range }
import ./ratio { Ratio, fraction }
import ./reading { Bend, stated_error }

part proofs/spacing

// Its rows are at from, from + step and so on. The row at `to` belongs to the next section.
pub data Section { from: Argument, to: Argument, step: Step, bend: Bend }
  where from < to and (to - from) % step == 0

// Between any two of its rows, the curve stays within the section's bend.
pub spec fn Section.allows_for_bend(self, curve: Curve, places: Int) -> Bool {
  opaque

  column = Column { curve, places, step: @step }
  every x in @from..@to {
    if x % @step == 0 { column.bends_within(x, fraction(@bend, 1)) }
  }
}

// A reader starts from the row at x, and goes `past` beyond it. `added` is their rounded product.
pub spec data Reading { x: Int, entry: Int, difference: Int, past: Int, added: Int }

// Whoever follows the instructions with correct entries is within the error in the heading.
pub spec fn Section.keeps_stated_error(self, curve: Curve, places: Int) -> Bool {
  opaque

  column = Column { curve, places, step: @step }
  every reader: Reading {
    if @is_as_instructed(column, reader) { is_answer_within(column, reader, stated_error(@bend)) }
  }
}

pub spec fn Section.is_as_instructed(self, column: Column, reader: Reading) -> Bool {
  Reading { x, entry, difference, past, added } = reader
  @from <= x < @to
    and x % @step == 0
    and 0 <= past <= @step
    and column.curve.rounds_to(x, column.places, entry)
    and column.curve.rounds_to(x + @step, column.places, entry + difference)
    and 2 * (added * @step - difference * past).abs() <= @step
}

spec fn is_answer_within(column: Column, reader: Reading, hundredths: Int) -> Bool {
  (answer, truth) = (reader.entry + reader.added, column.value(reader.x + reader.past))
  truth.at_least(100 * answer - hundredths, 100) and truth.at_most(100 * answer + hundredths, 100)
}

// The sections follow one another from `start`, and stop at `end`.
pub spec fn reach(found: [Section], start: Int, end: Int) -> Bool {
  if found.is_empty() { return end == start }
  found[0].from == start
    and found[found.size - 1].to == end
    and every k in 1..found.size { found[k].from == found[k - 1].to }
}

// Steps are 1, 2 or 5 times a power of ten, so that a reader can divide by one in their head. They
// run from 1 down to an argument's last place, with three for each place.
const round_steps: List<Step> =
  List.filled_by(1 + 3 * argument_places, k => [10, 5, 2][k % 3] * one / Int(10).pow(k / 3 + 1))

// The spacing may change at every multiple of the widest step: each tenth, or each whole degree.
pub fn sections(range: Range, places: Places) -> List<Section> {
  claim reach(result, range.from, range.to)
  claim every section in result { section.from % section.step == 0 }
  claim every section in result {
    if chord_theorem(range.curve) { section.keeps_stated_error(range.curve, places) }
  } by {
    bend_gives_stated_error(section, range.curve, places)
  }

  curve = range.curve
  var found = List<Section>(), from = range.from
  while from < range.to {
    invariant range.from <= from <= range.to and from % curve.widest_step == 0
    invariant reach(found, range.from, from)
    invariant if chord_theorem(curve) {
      every section in found { section.allows_for_bend(curve, places) }
    }

    stretch = widest_rows(curve, places, from, from + curve.widest_step)
    if edit found.last() is some(last) and last.step == stretch.step {
      proof joining_allows_for_bend(last, stretch, curve, places)
      last = Section { ..last, to: stretch.to, bend: max(last.bend, stretch.bend) }
    } else {
      found.push(stretch)
    }

    from = stretch.to
  }

  found
}

fn widest_rows(curve: Curve, places: Places, from: Argument, to: Argument) -> Section {
  proved require from < to and from % (to - from) == 0
  claim result.from == from and result.to == to and from % result.step == 0
  claim if chord_theorem(curve) { result.allows_for_bend(curve, places) }

  curvature = curve.derivative_bound(2, one, from, to)
  for step in round_steps {
    if step > curve.widest_step { continue }
    if allowed_bend(curvature, places, step) is some(bend) {
      section = Section { from, to, step, bend }
      proof bound_allows_for_bend(section, curve, places)
      return section
    }
  }

  panic("the finest step is fine enough for 18 places")
}

// A curve strays from a chord by at most step^2 / 8 times its second derivative. Returns that,
// rounded up, or none if it's too much.
fn allowed_bend(curvature: Interval, places: Places, step: Step) -> Bend? {
  claim every a: Ratio {
    if curvature.holds(a) and result is some(allowed) {
      largest_bend(a, places, step).at_most(allowed, 1)
    }
  }

  bend = curvature.in_units(places + 2).times(step).times(step).over(one).over(8 * one)
  Bend.of(try bend.ceiling().to_integer().to_int())
}
