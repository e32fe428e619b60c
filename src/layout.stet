// Where each section's rows go on the pages. A section has one panel on each page that it reaches,
// and a panel's rows run down one column and then the next. It's all arithmetic, so a table's pages
// are counted before any entry is computed.

pub const page_width = 80
pub const page_lines = 60

// A blank line follows each group of rows.
pub const group_rows = 10

// These are the lines that don't hold rows. Only a section's first panel has a worked example.
pub const page_head_lines = 1
pub const panel_head_lines = 5
pub const example_lines = 6

const full_height = height_within(page_lines - page_head_lines - panel_head_lines)

pub type RowCount = Int where it >= 1
pub type ColumnCount = Int where 1 <= it <= page_width

// How much of the last page is filled.
pub data Position { page: Int, lines_used: Int }

pub data Placement {
  rows: RowCount,
  columns: ColumnCount,
  first_page: Int,
  first_height: RowCount,  // how many rows a column has room for on the first page
}

pub data Panel { page: Int, first_row: Int, rows: Int, height: Int }

// Places a section after whatever is already on the page, and moves on to its end.
pub fn Position.place(edit self, rows: RowCount, columns: ColumnCount) -> Placement {
  opening_lines = panel_head_lines + example_lines
  needed_lines = opening_lines + lines_for(min(balanced_height(rows, columns), group_rows))
  if @lines_used + needed_lines > page_lines {
    self = Position { page: @page + 1, lines_used: page_head_lines }
  }

  room = page_lines - @lines_used - opening_lines
  whole_height = balanced_height(rows, columns)
  first_height = if lines_for(whole_height) <= room { whole_height } else { height_within(room) }
  placement = Placement { rows, columns, first_page: @page, first_height }

  last = placement.panel(placement.panel_count() - 1)
  above = if last.page == @page { @lines_used + example_lines } else { page_head_lines }
  self = Position { page: last.page, lines_used: above + panel_head_lines + lines_for(last.height) }
  placement
}

pub fn Placement.panel_count(self) -> Int {
  1 + max(@rows - @columns * @first_height, 0).ceil_div(@columns * full_height)
}

pub fn Placement.panel(self, index: Int) -> Panel {
  require 0 <= index < @panel_count()

  first_row = @rows_before(index)
  rows = @rows_before(index + 1) - first_row
  Panel { page: @first_page + index, first_row, rows, height: balanced_height(rows, @columns) }
}

fn Placement.rows_before(self, index: Int) -> Int {
  if index == 0 {
    0
  } else {
    min(@rows, @columns * (@first_height + (index - 1) * full_height))
  }
}

// A section's panels hold each of its rows once, in order, and each has a place for all of its own.
pub proof fn panels_hold_every_row_once(placement: Placement, index: Int) {
  require 0 <= index < placement.panel_count()

  spec panel = placement.panel(index)
  claim 1 <= panel.rows <= panel.height * placement.columns
  claim if index == 0 { panel.first_row == 0 }
  claim if index + 1 == placement.panel_count() {
    panel.first_row + panel.rows == placement.rows
  } else {
    panel.first_row + panel.rows == placement.panel(index + 1).first_row
  }
}

// Spreads rows over the columns. A multiple of 5 starts each column at a round argument.
fn balanced_height(rows: Int, columns: ColumnCount) -> Int {
  min(rows, rows.ceil_div(columns).round_up(5))
}

fn lines_for(height: Int) -> Int { height + (height - 1) / group_rows }

// The height of the most whole groups that fit in these lines.
fn height_within(lines: Int) -> Int { (lines + 1) / (group_rows + 1) * group_rows }
