// Computes a designed table's entries and writes its pages, holding only one page at a time.
import ./design { Design, PlacedSection, position_after }
import ./engine { Engine, is_smooth }
import ./examples { BackwardExample, Example }
import ./layout { page_head_lines, page_width, panels_hold_every_row_once }
import ./lessons
import ./paper { Page }
import ./rows { RowFormat }

// Passes the text to `add` in pieces. A form feed begins each page after the first.
pub fn print<E>(design: Design, add: fn([u8]) fails E) {
  // It sends the planned pages in order, and never more than those.
  claim before send_page(_, number, _) {
    number == send_page.calls.size + 1 and number <= design.pages
  }

  claim if succeeds { send_page.calls.size == design.pages }

  title = lessons.title(design.range, design.places)
  var page = Page(), page_number = 1
  start_page(edit page, title, page_number, design.pages)
  page.write_paragraph(lessons.instructions(design.range, design.places))
  if design.x_errors is some(errors) {
    page.write_paragraph(
      lessons.backward_instructions(design.range.curve, design.places, design.last_entry, errors)
    )
  }

  for index, placed in design.sections {
    spec start = position_after(design.x_errors, design.sections, index)

    invariant page_number == start.page and page.lines.size == start.lines_used
    invariant send_page.calls.size == page_number - 1

    proof design.ends_within_its_pages(index)
    heading = lessons.heading(index + 1, placed.section)
    var source = PanelEntries(placed.format)
    for panel_index in 0..placed.placement.panel_count() {
      spec reached = if panel_index == 0 {
        position_after(design.x_errors, design.sections, index)
      } else {
        placed.placement.after_panel(panel_index - 1)
      }

      invariant page_number == reached.page and page.lines.size == reached.lines_used
      invariant send_page.calls.size == page_number - 1
      invariant source.format == placed.format
      invariant if panel_index < placed.placement.panel_count() {
        source.last_row() == placed.placement.panel(panel_index).first_row
      }

      panel = placed.placement.panel(panel_index)
      proof panels_hold_every_row_once(placed.placement, panel_index)
      if panel.page > page_number {
        send_page(page, page_number, add)
        page_number = panel.page
        start_page(edit page, title, page_number, design.pages)
      }

      source.move_on(panel.rows)
      write_panel(edit page, design, index, heading, panel_index, source.entries)
    }
  }

  send_page(page, page_number, add)
}

const form_feed: u8 = 12

fn send_page<E>(page: Page, number: Int, add: fn([u8]) fails E) {
  // It sends the page's text and nothing else, after a form feed unless it's the first page.
  spec form_feeds = if number > 1 { 1 } else { 0 }
  claim before send(piece, _) {
    if send.calls.size < form_feeds { piece == [12] } else { piece == page.text }
  }

  claim if succeeds { send.calls.size == form_feeds + 1 }

  if number > 1 { send([form_feed], add) }
  send(page.text, add)
}

// A claim can't name the calls of `add`, so they all go through here.
fn send<E>(piece: [u8], add: fn([u8]) fails E) { add(piece) }

fn start_page(edit page: Page, title: Str, page_number: Int, pages: Int) {
  claim page.lines.size == page_head_lines

  number = "page {page_number} of {pages}"
  page.clear()
  page.write_prose("{title}{number.pad_start(page_width - title.size)}")
}

fn write_panel(
  edit page: Page,
  design: Design,
  section_index: Int,
  heading: Str,
  index: Int,
  entries: [Int],
) {
  spec placed = design.sections[section_index]

  proved require 0 <= section_index < design.sections.size
  proved require 0 <= index < placed.placement.panel_count()
  proved require page.lines.size
    == if index == 0 { placed.placement.lines_above } else { page_head_lines }
  proved require if is_smooth(placed.format.curve) {
    placed.format.are_correct(placed.placement.panel(index).first_row, entries)
  }

  claim page.lines.size == placed.placement.after_panel(index).lines_used

  PlacedSection { format, placement, .. } = design.sections[section_index]
  panel = placement.panel(index)
  prove placement.after_panel(index).lines_used <= layout.page_lines
  page.write_line("")
  page.write_prose(heading)
  if index == 0 {
    example = Example(format, section_index + 1, entries)
    page.write_paragraph(lessons.worked_example(format, example))
    if design.is_read_backwards() {
      undone = BackwardExample(format, example.answer(), entries)
      page.write_paragraph(lessons.backward_example(format, undone))
    }
  }

  page.write_line("")
  format.write_titles(edit page, panel)
  format.write_rows(edit page, panel, entries)
}

// The entries of one panel's rows, and of the row after them, which its last difference needs.
type PanelEntries {
  engine: Engine,
  steps_left: Int,
  entries: List<Int>,
  format: ProofOnly<RowFormat>,
}
  claim @engine.curve == @format.curve and @engine.places == @format.places
  claim @engine.step == @format.section.step
  claim @engine.next == @format.section.from + (@last_row() + 1) * @engine.step
  claim @entries.size >= 1 and @steps_left >= 0
  claim if is_smooth(@format.curve) {
    @format.are_correct(@last_row() + 1 - @entries.size, @entries)
  }

// The row of the section that the last entry is for.
spec fn PanelEntries.last_row(self) -> Int {
  (@format.section.to - @format.section.from) / @format.section.step - @steps_left
}

fn PanelEntries.new(format: RowFormat) -> PanelEntries {
  claim result.format == format and result.last_row() == 0

  section = format.section
  var engine = Engine(format.curve, format.places, section.step, section.from, section.to)
  var entries: List<Int> = [0]
  engine.fill(edit entries)
  steps_left = (section.to - section.from) / section.step
  PanelEntries { engine, steps_left, entries, format: proof_only(format) }
}

fn PanelEntries.move_on(edit self, rows: Size) {
  claim @format == old @format and @steps_left == max(old @steps_left - rows, 0)
  claim @last_row() + 1 - @entries.size == (old self).last_row()

  steps = min(rows, @steps_left)  // The table's last row has none after it.
  @entries[0] = @entries[@entries.size - 1]
  @entries.truncate(1)
  @entries.grow_by(steps, 0)
  @engine.fill(edit @entries[1..])
  @steps_left -= steps
}
