// A table's plan: its sections, their columns and their pages.
import ./calculus { Column, chord_theorem, is_concave, is_rising }
import ./curve { Argument, Curve, Places, fine }
import ./inverse { encloses }
import ./layout { Placement, Position, page_head_lines, page_lines }
import ./lessons
import ./range { Range }
import ./reading { Hundredths, stated_error }
import ./rows { RowFormat }
import ./spacing { Reading, Section }
import ./x_errors { XError, errors_in_x, lines_reach }

part proofs/design

// A section, with how its rows are set and where they go on the pages.
pub data PlacedSection { section: Section, format: RowFormat, placement: Placement }

pub type Design {
  pub readonly range: Range,
  pub readonly places: Places,
  pub readonly last_entry: Int,
  pub readonly x_errors: List<XError>?,  // only in a table that's also read backwards
  pub readonly sections: List<PlacedSection>,
  pub readonly pages: Int,
}
  claim @range.curve.rounds_to(@range.to, @places, @last_entry)
  claim every placed in @sections { placed.is_sound(@range.curve, @places) }
  claim every placed in @sections {
    placed.format.closes_table == (placed.section.to == @range.to)
  }
  claim every placed in @sections {
    placed.placement.example_lines == lessons.lines_of_examples(@is_read_backwards())
  }
  claim after_instructions(@x_errors).lines_used <= page_lines
  // The errors in x cover the whole range, and each allows for every section's stated error.
  claim if @x_errors is some(lines) { lines_reach(lines, @range.from, @range.to) }
  claim if @x_errors is some(lines) {
    every line in lines {
      every placed in @sections {
        line.allows_for(@range, @places, stated_error(placed.section.bend))
      }
    }
  }
  claim if @x_errors is some(lines) {
    every line in lines { line.allows_for_last_entry(@range, @places, @last_entry) }
  }
  // The sections cover the whole range, and the pages are counted to the end of the last one.
  claim @sections.last() is some(last)
    and last.section.to == @range.to
    and last.placement.end().page == @pages
  claim every index, placed in @sections {
    placed.section.from == x_after(@sections, index, @range)
  }
  claim every index, placed in @sections {
    placed.placement.follows(position_after(@x_errors, @sections, index))
  }

pub fn Design.is_read_backwards(self) -> Bool { @x_errors is not none }

// Its format and its placement are for its own rows, which fit their pages and keep their stated
// error.
pub spec fn PlacedSection.is_sound(self, curve: Curve, places: Int) -> Bool {
  closing_rows = if @format.closes_table { 1 } else { 0 }
  @format.curve == curve
    and @format.places == places
    and @format.section == @section
    and @placement.columns == @format.columns
    and @placement.rows == (@section.to - @section.from) / @section.step + closing_rows
    and @placement.fits_its_pages()
    and @section.from % @section.step == 0
    and (not chord_theorem(curve) or @section.keeps_stated_error(curve, places))
}

// These say where the first `count` sections end.
spec fn x_after(sections: [PlacedSection], count: Int, range: Range) -> Int {
  if sections.get(count - 1) is some(placed) { placed.section.to } else { range.from }
}

pub spec fn position_after(
  x_errors: List<XError>?,
  sections: [PlacedSection],
  count: Int,
) -> Position {
  if sections.get(count - 1) is some(placed) {
    placed.placement.end()
  } else {
    after_instructions(x_errors)
  }
}

fn after_instructions(x_errors: List<XError>?) -> Position {
  more = if x_errors is some(errors) { lessons.backward_instruction_lines + errors.size } else { 0 }
  Position { page: 1, lines_used: page_head_lines + lessons.instruction_lines + more }
}

pub fn Design.new(range: Range, places: Places, backwards: Bool) -> Design {
  claim result.is_for(range, places, backwards)

  planned = spacing.sections(range, places)
  largest = largest_error(planned)
  x_errors = if backwards { errors_in_x(range, places, largest) } else { none }
  last_entry = range.last_entry(places)
  if x_errors is some(lines)
      and not lines.all(line => line.reaches_last_entry(range, places, last_entry)) {
    panic("the last entry's true x is beyond its listed error")
  }

  example_lines = lessons.lines_of_examples(backwards)
  var position = after_instructions(x_errors), sections = List<PlacedSection>()
  if position.lines_used > page_lines { panic("the instructions don't fit on one page") }
  for count, section in planned {
    invariant sections.size == count and position == position_after(x_errors, sections, count)
    invariant every k in 0..count { sections[k].section == planned[k] }
    invariant every placed in sections {
      placed.is_sound(range.curve, places)
        and stated_error(placed.section.bend) <= largest
        and placed.format.closes_table == (placed.section.to == range.to)
        and placed.placement.example_lines == example_lines
    }

    format = RowFormat(range.curve, places, section, closes_table: section.to == range.to)
    placement = position.place(format.row_count(), format.columns, example_lines)
    next = PlacedSection { section, format, placement }
    prove next.is_sound(range.curve, places)
    sections.push(next)
  }

  proof if x_errors is some(lines) {
    prove every line in lines {
      every placed in sections {
        line.allows_for(range, places, stated_error(placed.section.bend))
      }
    } by {
      line.allows_for_less(range, places, largest, stated_error(placed.section.bend))
    }
  }

  Design { range, places, last_entry, x_errors, sections, pages: position.page }
}

fn largest_error(planned: [Section]) -> Hundredths {
  claim every section in planned { stated_error(section.bend) <= result }

  planned.map(section => stated_error(section.bend)).max() else panic("a table has a section")
}

pub spec fn Design.is_for(self, range: Range, places: Int, backwards: Bool) -> Bool {
  @range == range and @places == places and @is_read_backwards() == backwards
}

pub proof fn Design.ends_within_its_pages(self, index: Int) {
  require 0 <= index < @sections.size
  decreases @sections.size - index
  claim @sections[index].placement.end().page <= @pages

  if index + 1 < @sections.size { @ends_within_its_pages(index + 1) }
}
