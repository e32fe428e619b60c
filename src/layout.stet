// Where each section's rows go on the pages. A section has one panel on each page that it reaches,
// and a panel's rows run down one column and then the next. It's all arithmetic, so a table's pages
// are counted before any entry is computed.

pub const page_width = 80
pub const page_lines = 60

// A blank line follows each group of rows.
pub const group_rows = 10

// These are the lines that don't hold rows. A section's first panel has its worked examples too.
pub const page_head_lines = 1
pub const panel_head_lines = 5

const full_height = height_within(page_lines - page_head_lines - panel_head_lines)

pub type RowCount = Size where it >= 1
pub type ColumnCount = Int where 1 <= it <= page_width

// A section's examples have to fit on one page with its first group of rows.
pub type ExampleLines = Int
  where 0 <= it <= page_lines - page_head_lines - panel_head_lines - group_rows

// How much of the last page is filled.
pub data Position { page: Int, lines_used: Int }

pub data Placement {
  rows: RowCount,
  columns: ColumnCount,
  example_lines: ExampleLines,
  first_page: Size,
  lines_above: Size,       // how many lines of the first page come before the section
  first_height: RowCount,  // how many rows a column has room for on the first page
}

pub data Panel { page: Int, first_row: Int, rows: Int, height: Int }

// Places a section after whatever is already on the page, and moves on to its end.
pub fn Position.place(
  edit self,
  rows: RowCount,
  columns: ColumnCount,
  example_lines: ExampleLines,
) -> Placement {
  claim result.rows == rows and result.columns == columns and result.example_lines == example_lines
  claim result.follows(old self) and result.fits_its_pages() and self == result.end()

  opening_lines = panel_head_lines + example_lines
  needed_lines = opening_lines + lines_for(min(balanced_height(rows, columns), group_rows))
  if @lines_used + needed_lines > page_lines {
    self = Position { page: @page + 1, lines_used: page_head_lines }
  }

  room = page_lines - @lines_used - opening_lines
  whole_height = balanced_height(rows, columns)
  first_height = if lines_for(whole_height) <= room { whole_height } else { height_within(room) }
  placement = Placement {
    rows,
    columns,
    example_lines,
    first_page: @page,
    lines_above: @lines_used,
    first_height,
  }

  self = placement.end()
  proof panels_fit(placement)
  placement
}

// It starts right there, or else at the top of the next page.
pub spec fn Placement.follows(self, position: Position) -> Bool {
  (@first_page == position.page and @lines_above == position.lines_used)
    or (@first_page == position.page + 1 and @lines_above == page_head_lines)
}

pub spec fn Placement.fits_its_pages(self) -> Bool {
  opaque

  every index in 0..@panel_count() { @after_panel(index).lines_used <= page_lines }
}

pub fn Placement.end(self) -> Position {
  claim never panics

  @after_panel(@panel_count() - 1)
}

pub fn Placement.after_panel(self, index: Int) -> Position {
  require 0 <= index < @panel_count()
  claim never panics

  panel = @panel(index)
  above = if index == 0 { @lines_above + @example_lines } else { page_head_lines }
  Position { page: panel.page, lines_used: above + panel_head_lines + lines_for(panel.height) }
}

pub fn Placement.panel_count(self) -> Int {
  claim never panics
  claim 1 <= result <= @rows

  1 + max(@rows - @columns * @first_height, 0).ceil_div(@columns * full_height)
}

pub fn Placement.panel(self, index: Int) -> Panel {
  require 0 <= index < @panel_count()
  claim never panics
  claim 1 <= result.height <= result.rows <= @rows

  first_row = @rows_before(index)
  rows = @rows_before(index + 1) - first_row
  Panel { page: @first_page + index, first_row, rows, height: balanced_height(rows, @columns) }
}

fn Placement.rows_before(self, index: Int) -> Int {
  if index == 0 {
    0
  } else {
    min(@rows, @columns * (@first_height + (index - 1) * full_height))
  }
}

// A section's panels hold each of its rows once, in order, and each has a place for all of its own.
pub proof fn panels_hold_every_row_once(placement: Placement, index: Int) {
  require 0 <= index < placement.panel_count()

  spec panel = placement.panel(index)
  claim 1 <= panel.rows <= panel.height * placement.columns
  claim if index == 0 { panel.first_row == 0 }
  claim if index + 1 == placement.panel_count() {
    panel.first_row + panel.rows == placement.rows
  } else {
    panel.first_row + panel.rows == placement.panel(index + 1).first_row
  }
}

proof fn panels_fit(placement: Placement) {
  spec first_height = placement.first_height
  spec opening_lines = panel_head_lines + placement.example_lines

  require placement.lines_above + opening_lines + lines_for(first_height) <= page_lines
  require first_height % 5 == 0
    or first_height == balanced_height(placement.rows, placement.columns)

  claim placement.fits_its_pages()

  prove every index in 0..placement.panel_count() {
    placement.after_panel(index).lines_used <= page_lines
  } by {
    room = if index == 0 { first_height } else { full_height }
    prove placement.panel(index).rows <= placement.columns * room
    prove placement.panel(index).height <= room
  }
}

// Spreads rows over the columns. A multiple of 5 starts each column at a round argument.
fn balanced_height(rows: Int, columns: ColumnCount) -> Int {
  min(rows, rows.ceil_div(columns).round_up(5))
}

pub fn lines_for(height: Int) -> Int { height + (height - 1) / group_rows }

// The height of the most whole groups that fit in these lines.
fn height_within(lines: Int) -> Int { (lines + 1) / (group_rows + 1) * group_rows }
