// Computes a designed table's entries and writes its pages, holding only one panel at a time.
import ./design { Design, Part }
import ./engine { Engine }
import ./layout { page_width }
import ./lessons

// Passes the text to `add` in pieces. A form feed begins each page after the first.
pub fn print<E>(design: Design, add: fn([u8]) fails E) {
  var out = List<u8>(), page = 1
  write_page_head(edit out, design, page)
  write_lines(edit out, lessons.instructions(design.curve, design.places))

  for index, part in design.parts {
    heading = lessons.heading(index + 1, part.section)
    var source = PanelEntries(design, part)
    for panel_index in 0..part.placement.panel_count() {
      panel = part.placement.panel(panel_index)
      if panel.page > page {
        page = panel.page
        out.push(form_feed)
        write_page_head(edit out, design, page)
      }

      source.move_on(panel.rows)
      out.extend("\n{heading}\n")
      if panel_index == 0 {
        example = lessons.worked_example(
          design.curve,
          design.places,
          index + 1,
          part.section,
          source.entries,
        )
        write_lines(edit out, example)
      }

      out.push('\n')
      part.format.write_titles(edit out, panel)
      part.format.write_rows(edit out, panel, source.entries)
      add(out)
      out.clear()
    }
  }
}

const form_feed: u8 = 12

fn write_page_head(edit out: List<u8>, design: Design, page: Int) {
  title = lessons.title(design.curve, design.places)
  number = "page {page} of {design.pages}"
  out.extend("{title}{number.pad_start(page_width - title.size)}\n")
}

fn write_lines(edit out: List<u8>, lines: [Text]) {
  for line in lines { out.extend("{line}\n") }
}

// The entries of one panel's rows, and of the row after them, which its last difference needs.
type PanelEntries { engine: Engine, steps_left: Int, entries: List<Int> }

fn PanelEntries.new(design: Design, part: Part) -> PanelEntries {
  section = part.section
  var engine = Engine(design.curve, design.places, section.step, section.from, section.to)
  var entries: List<Int> = [0]
  engine.fill(edit entries)
  PanelEntries { engine, steps_left: (section.to - section.from) / section.step, entries }
}

fn PanelEntries.move_on(edit self, rows: Int) {
  steps = min(rows, @steps_left)  // The table's last row has none after it.
  @entries[0] = @entries[@entries.size - 1]
  @entries.truncate(1)
  @entries.grow_by(steps, 0)
  @engine.fill(edit @entries[1..])
  @steps_left -= steps
}
