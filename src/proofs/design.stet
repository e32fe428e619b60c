// Why an x that's found by reading a designed table backwards is within its listed error.
part of design

// A reader with this value starts from the row at x. `numerator` / `denominator` is their rounded
// fraction of a step, which leads them to `found`.
pub spec data BackwardReading {
  value: Int,
  x: Argument,
  entry: Int,
  difference: Int,
  numerator: Int,
  denominator: Int,
  found: Argument,
}

// A half may have gone either way. The closing row counts as a whole step past the one before it.
pub spec fn BackwardReading.is_as_instructed(self, design: Design, section: Section) -> Bool {
  units = @value - @entry
  section.from <= @x < section.to
    and @x % section.step == 0
    and design.range.curve.rounds_to(@x, design.places, @entry)
    and design.range.curve.rounds_to(@x + section.step, design.places, @entry + @difference)
    and 0 <= units <= @difference < @denominator
    and 0 <= @numerator <= @denominator
    and 2 * (@numerator * @difference - units * @denominator).abs() <= @difference
    and (@found - @x) * @denominator == @numerator * section.step
}

// Their value is no more than the last entry, and if it's that, they take the closing row.
pub spec fn BackwardReading.stops_at_last_entry(self, design: Design) -> Bool {
  @value < design.last_entry or (@value == design.last_entry and @found == design.range.to)
}

// Whoever reads a value backwards as instructed is within the error of every line that has their x.
pub proof fn Design.keeps_listed_errors(
  self,
  placed: PlacedSection,
  line: XError,
  reader: BackwardReading,
) {
  require chord_theorem(@range.curve), is_concave(@range.curve)
  require @sections.has(placed), @x_errors is some(lines) and lines.has(line)
  require reader.is_as_instructed(self, placed.section), line.from <= reader.found <= line.to
  require @range.from <= reader.found <= @range.to
  require if @range.to < @range.curve.last {
    is_rising(@range.curve) and reader.stops_at_last_entry(self)
  }

  claim encloses(@range.curve, @places, reader.value, fine(reader.found), line.error)

  // Reading forwards from the x that was found gives the value back, so it's within the stated
  // error.
  BackwardReading { value, x, entry, difference, numerator, denominator, found } = reader
  column = Column { curve: @range.curve, places: @places, step: placed.section.step }
  forwards = Reading { x, entry, difference, past: found - x, added: value - entry }
  reading.backwards_undoes_forwards(
    value - entry,
    difference,
    numerator,
    denominator,
    found - x,
    column.step,
  )
  prove placed.section.is_as_instructed(column, forwards)
  line.encloses_true_x(@range, @places, stated_error(placed.section.bend), found, value)
  if @range.to < @range.curve.last and fine(found) + line.error > fine(@range.to) {
    line.holds_past_end(@range, @places, @last_entry, found, value)
  }
}
