// Sets a section's rows in columns: an argument, an entry, and the difference to the next entry.
import ./curve { Argument, Curve, Places, argument_places, one }
import ./digits { put_decimal, put_last_digits }
import ./engine { is_smooth }
import ./layout { ColumnCount, Panel, group_rows, lines_for, page_lines, page_width }
import ./paper { Page, is_plain }
import ./spacing { Section }
import ./x_text { argument_text, places_of }

const divider = " | "

pub type RowFormat {
  pub readonly curve: Curve,
  pub readonly places: Places,
  pub readonly section: Section,
  pub readonly closes_table: Bool,  // whether the section has a row at its own end
  pub readonly step_places: Size,
  argument_unit: Int,  // an argument's last printed place
  own_digits: Size,    // how many of an entry's digits are always printed
  shared_unit: Int,    // the last place of the other digits, which rows share

  // Where each field ends, from the start of its column.
  argument_end: Size,
  entry_end: Size,
  width: Size,
  pub readonly columns: ColumnCount,
  title: Text,  // the names of a column's fields
}
  // A line of full columns fits across the page.
  claim @columns * (@width + divider.size) - divider.size <= page_width

pub fn RowFormat.new(
  curve: Curve,
  places: Places,
  section: Section,
  closes_table: Bool,
) -> RowFormat {
  claim result.curve == curve and result.places == places and result.section == section
  claim result.closes_table == closes_table

  step_places = places_of(section.step)
  argument_width = argument_text(last_row(section, closes_table), step_places).size
  entry_width = max(places + 2, "{curve.name} x".size)

  // Two roundings add less than 1 to a difference, so it's no more than its bound's ceiling.
  slope = curve.derivative_bound(1, section.step, section.from, section.to)
  difference_width = slope.in_units(places).ceiling().decimal().size

  // With one digit more than a difference has, the shared ones change at most once in a group.
  own_digits = min(difference_width + 1, places)

  // Fields get a second space between them if that doesn't cost a column.
  fields_width = argument_width + entry_width + difference_width
  columns = columns_within_page(fields_width + 2)
  gap = if columns_within_page(fields_width + 4) == columns { 2 } else { 1 }
  RowFormat {
    curve,
    places,
    section,
    closes_table,
    step_places,
    argument_unit: Int(10).pow(argument_places - step_places),
    own_digits,
    shared_unit: Int(10).pow(own_digits),
    argument_end: argument_width,
    entry_end: argument_width + gap + entry_width,
    width: fields_width + 2 * gap,
    columns,
    title: "x".pad_start(argument_width)
      + "{curve.name} x".pad_start(gap + entry_width)
      + "d".pad_start(gap + difference_width),
  }
}

fn columns_within_page(width: Int) -> Int { (page_width + divider.size) / (width + divider.size) }

// Only the last section has a row at its own end, which closes the table.
fn last_row(section: Section, closes_table: Bool) -> Argument {
  if closes_table { section.to } else { section.to - section.step }
}

pub fn RowFormat.row_count(self) -> Int {
  (last_row(@section, @closes_table) - @section.from) / @section.step + 1
}

// Rows are counted from 0, at the section's start.
pub fn RowFormat.x_of(self, row: Int) -> Argument { @section.from + row * @section.step }

pub fn RowFormat.is_closing_row(self, row: Int) -> Bool {
  @closes_table and @x_of(row) == @section.to
}

// Adds the columns' titles and the rule below them.
pub fn RowFormat.write_titles(self, edit page: Page, panel: Panel) {
  proved require page.lines.size + 2 <= page_lines
  claim page.lines.size == old page.lines.size + 2

  columns = panel.rows.ceil_div(panel.height)
  page.write_prose(List.filled(columns, @title).join(divider))
  page.write_prose(List.filled(columns, "-".repeat(@width)).join("-+-"))
}

// They're the correctly rounded values of the section's rows, from `first_row` on.
pub spec fn RowFormat.are_correct(self, first_row: Int, entries: [Int]) -> Bool {
  every row, entry in entries {
    @curve.rounds_to(@section.from + (first_row + row) * @section.step, @places, entry)
  }
}

// `entries` has one for each of the panel's rows, and then the next row's, unless the table ends.
pub fn RowFormat.write_rows(self, edit page: Page, panel: Panel, entries: [Int]) {
  require panel.rows <= entries.size <= panel.rows + 1
  proved require if is_smooth(@curve) { @are_correct(panel.first_row, entries) }
  proved require 1 <= panel.height <= page_lines and panel.rows <= panel.height * @columns
  proved require page.lines.size + lines_for(panel.height) <= page_lines
  claim page.lines.size == old page.lines.size + lines_for(panel.height)

  first_argument = @x_of(panel.first_row) / @argument_unit
  argument_step = @section.step / @argument_unit
  for line in 0..panel.height {
    invariant page.lines.size == old page.lines.size + line + max(line - 1, 0) / group_rows

    starts_group = line % group_rows == 0
    if starts_group and line > 0 { page.write_line("") }
    var text = [u8(' '); page_width], end = 0
    for row in line..panel.rows by panel.height {
      invariant is_plain(text)

      if row > line {
        text[end..end + divider.size].copy_from(divider)
        end += divider.size
      }

      argument = first_argument + row * argument_step
      @write_cell(edit text[end..end + @width], argument, entries, row, starts_group)
      end += @width
    }

    page.write_line(text[..end])
  }
}

inline fn RowFormat.write_cell(
  self,
  edit cell: [u8],
  argument: Int,
  entries: [Int],
  row: Int,
  starts_group: Bool,
) {
  claim if is_plain(old cell) { is_plain(cell) }

  put_decimal(edit cell[..@argument_end], u64(argument), @step_places)

  entry = entries[row]
  if starts_group or entry / @shared_unit != entries[row - 1] / @shared_unit {
    put_decimal(edit cell[@argument_end + 1..@entry_end], u64(entry), @places)
  } else {
    _ = put_last_digits(edit cell[@entry_end - @own_digits..@entry_end], u64(entry))
  }

  if entries.get(row + 1) is some(next) {
    put_decimal(edit cell[@entry_end + 1..], u64(next - entry), 0)
  }
}
