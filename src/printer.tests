// These tests read the printed pages as a person would, and know nothing of how they were laid out.
import ./curve { Curve, Places, fine, fine_places, fine_unit, max_places, one }
import ./helpers { Mark, between, true_entry }
import ./range { Range, whole }

data Row { x: Int, entry: Int, difference: Int?, step: Int, error_hundredths: Int }

fn printed(design: Design) -> Text {
  var out = List<u8>()
  print(design, piece => out.extend(piece))
  out.utf8_lossy()
}

// Reads a decimal such as 1.25, in units of the given place.
fn number(text: Str, places: Size) -> Int {
  (whole, fraction) = text.cut('.')
  "{whole}{(fraction else "").pad_end(places, '0')}".to_int() else panic("{text} isn't a number")
}

fn read_rows(text: Str) -> List<Row> {
  var rows = List<Row>()
  for panel in text.split_text("\nSection ").list()[1..] {
    lines = panel.lines()
    heading = lines[0].words().list()
    (step, error_hundredths) = (number(heading[9].trim_suffix("."), 12), number(heading[13], 2))
    rule = lines.find_where(line => line.starts_with("---")) else panic("a panel has a rule")
    body = lines[rule + 1..].filter(line => not line.is_blank() and not line.contains("page"))
    for column in 0..=lines[rule].count("+") {
      var full_entry = ""
      for line in body {
        cell = line.split('|').get(column) else continue
        fields = cell.words().list()
        if fields[1].has('.') { full_entry = fields[1] }
        entry = full_entry[..full_entry.size - fields[1].size] + fields[1]
        rows.push(Row {
          x: number(fields[0], 12),
          entry: number(entry.replace(".", ""), 0),
          difference: fields.get(2).map(field => number(field, 0)),
          step,
          error_hundredths,
        })
      }
    }
  }

  rows
}

test "the pages read back as every row's correct entry and difference" {
  (curve, places) = (each(Curve.all), each(1..=6))
  rows = read_rows(printed(Design(whole(curve), places, backwards: false)))
  expect rows[0].x == curve.first
  for index, row in rows {
    expect row.entry == true_entry(curve, row.x, places)
    if rows.get(index + 1) is some(next) {
      expect next.x == row.x + row.step
      expect row.difference == next.entry - row.entry
    } else {
      expect row.x == curve.last and row.difference is none
    }
  }
}

type FewPlaces = Int where 1 <= it <= 6

test "a part has exactly the whole table's rows from its start to its end" (
  curve: Curve,
  places: FewPlaces,
  a: Mark,
  b: Mark,
) {
  range = between(curve, a, b) else return
  rows = read_rows(printed(Design(range, places, backwards: false)))
  expect rows.map(row => (row.x, row.entry, row.difference))
    == read_rows(printed(Design(whole(curve), places, backwards: false)))
      .filter(row => range.from <= row.x <= range.to)
      .map(row => (row.x, row.entry, if row.x == range.to { none } else { row.difference }))
}

test "reading between any two rows stays within the stated error" {
  (curve, places) = (each(Curve.all), each(1..=5))
  for row in read_rows(printed(Design(whole(curve), places, backwards: false))) {
    difference = row.difference else continue
    for hundredths in [7, 49, 50, 81] {
      answer = row.entry + (hundredths * difference + 50) / 100
      truth = true_entry(curve, row.x + row.step * hundredths / 100, places + 4)
      expect (answer * 10_000 - truth).abs() <= row.error_hundredths * 100
    }
  }
}

test "prints as many pages as were designed, and each fits the paper" {
  design = Design(whole(each(Curve.all)), each(1..=8), backwards: each(false, true))
  text = printed(design)
  pages = text.split(form_feed).list()
  expect pages.size == design.pages
  for index, page in pages {
    lines = page.lines()
    expect lines[0].ends_with("page {index + 1} of {pages.size}")
    expect lines.size <= 60 and lines.all(line => line.size <= 80)
  }
}

// Writes one panel on a page of its own, without the millions of pages that may come before it.
fn printed_panel(design: Design, section_index: Int, panel_index: Int) -> Text {
  placed = design.sections[section_index]
  (section, panel) = (placed.section, placed.placement.panel(panel_index))
  from = section.from + panel.first_row * section.step
  var engine = Engine(design.range.curve, design.places, section.step, from, section.to)
  var entries = List.filled(min(panel.rows, (section.to - from) / section.step) + 1, 0)
  engine.fill(edit entries)

  var page = Page()
  start_page(edit page, lessons.title(design.range, design.places), panel.page, design.pages)
  if panel_index == 0 {
    for _ in page_head_lines..placed.placement.lines_above { page.write_line("") }
  }

  heading = lessons.heading(section_index + 1, section)
  write_panel(edit page, design, section_index, heading, panel_index, entries)
  page.text.utf8_lossy()
}

// Works the example from the printed rows, and compares each of its figures.
fn check_example(design: Design, text: Str, rows: [Row]) {
  (_, some(example)) = text.cut_text("Example: ") else panic("a section opens with an example")
  lines = example.lines().map(line => line.words().list())
  x = number(lines[0][0], 12)
  row = rows.last_where(row => row.x <= x) else panic("the example's row is on its page")
  difference = row.difference else panic("the example is between two rows")
  hundredths = number(lines[0][2], 2)
  added = (hundredths * difference + 50) / 100
  expect 100 * (x - row.x) == hundredths * row.step
  expect number(lines[0][10].trim_suffix("."), 12) == row.x
  expect number(lines[1][3], design.places) == row.entry
  expect number(lines[2][0], 2) == hundredths and number(lines[2][2], 0) == difference
  expect number(lines[2][4].trim_suffix(","), 2) == hundredths * difference
  expect lines[2][6] == "+{added}"
  expect lines[3][0] == design.range.curve.name and number(lines[3][1], 12) == x
  expect number(lines[3][2], design.places) == row.entry + added
}

fn fine_number(text: Str) -> i128 {
  (whole, fraction) = text.cut('.')
  i128.parse("{whole}{(fraction else "").pad_end(fine_places, '0')}")
}

fn places_in(text: Str) -> Size { (text.cut('.').1 else "").size }

// Reads the first example's answer backwards from the printed rows, and compares each figure.
fn check_backward_example(design: Design, text: Str, rows: [Row]) {
  (_, some(examples)) = text.cut_text("Example: ") else panic("a section opens with an example")
  lines = examples.lines().map(line => line.words().list())
  value = number(lines[3][2], design.places)
  row = rows.last_where(row => row.entry <= value) else panic("the example's row is on its page")
  units = value - row.entry
  expect lines[6][0] == "Backwards:" and lines[6][1] == lines[3][2] and lines[6][3] == "{units}"
  expect number(lines[6][9].trim_suffix("."), 12) == row.x

  var digits = 0, numerator = 0
  if row.difference is some(difference) {
    expect units < difference
    expect lines[7][0] == "{units}" and lines[7][2] == "{difference}," and lines[7].size == 5
    digits = "{difference}".size
    numerator = units.mul_div(Int(10).pow(digits), difference, :half_up)
      else panic("it's below the denominator")
  } else {
    expect design.range != whole(design.range.curve)
    expect units == 0 and lines[7].join(" ") == "no d, so add nothing 0"
  }

  denominator = Int(10).pow(digits)
  (fraction, step, found, truth) =
    (lines[7][lines[7].size - 1], lines[8][4], lines[8][5], lines[9][6])
  expect number(fraction, digits) == numerator and places_in(fraction) == digits
  expect number(lines[8][0], 12) == row.x
    and lines[8][2] == fraction
    and number(step, 12) == row.step
  expect fine_number(found) == fine(row.x) + fine(row.step) / denominator * numerator
  expect places_in(found) == digits + places_in(step) and places_in(truth) == places_in(found) + 2

  curve = design.range.curve
  half = fine_unit(places_in(truth)) / 2
  for (offset, is_above) in [(-half, false), (half, true)] {
    x = fine_number(truth) + offset

    // The values 0 and 1 are at the curve's own ends, and there's no halfway point beyond those.
    if x < fine(curve.first) or x > fine(curve.last) {
      expect value == if is_above { Int(10).pow(design.places) } else { 0 }
      continue
    }

    halfway = curve.fine_value(x).in_units(design.places)
    expect halfway.is_at_least(value) == is_above
  }
}

fn check_sections(range: Range, places: Places, backwards: Bool) {
  (curve, design) = (range.curve, Design(range, places, backwards))
  for index, placed in design.sections {
    last = placed.placement.panel_count() - 1
    for panel_index in Set.of([0, last / 2, last]) {
      text = printed_panel(design, index, panel_index)
      expect text.lines().size <= 60 and text.lines().all(line => line.size <= 80)

      rows = read_rows(text)
      if panel_index == 0 { check_example(design, text, rows) }
      if panel_index == 0 and backwards { check_backward_example(design, text, rows) }
      var x =
        placed.section.from + placed.placement.panel(panel_index).first_row * placed.section.step
      var entry = true_entry(curve, x, places)
      for row in rows {
        expect row.x == x and row.entry == entry
        expect (row.difference is none) == (x == range.to)
        difference = row.difference else continue
        x += row.step
        entry = true_entry(curve, x, places)
        expect row.entry + difference == entry
      }

      if panel_index == last { expect x == placed.section.to }
    }
  }
}

test "in every table, each section's first, middle and last pages read back" {
  set_time_limit(120s)
  check_sections(whole(each(Curve.all)), each(1..=max_places), backwards: each(false, true))
}

test "so do those of a part" (curve: Curve, places: Places, a: Mark, b: Mark, backwards: Bool) {
  set_time_limit(120s)
  check_sections(between(curve, a, b) else return, places, backwards)
}

// Entries repeat in these, so an example's answer can be the closing row's.
test "so do those of every short part with few places" {
  set_time_limit(120s)
  (curve, places, length) = (each(Curve.all), each(1..=4), each(1, 2, 5, 19))
  for start in 0..=90 - length {
    range = between(curve, start, start + length) else panic("they differ")
    check_sections(range, places, backwards: true)
  }
}

// A part's start decides its examples' rows and fractions, and the finest ones nearly fill a line.
test "wherever a part starts, each section's opening fits the page" {
  set_time_limit(120s)
  (curve, places, start) = (each(Curve.all), each(16..=max_places), each(0..90))
  design = Design(between(curve, start, 90) else panic("they differ"), places, backwards: true)
  for index in 0..design.sections.size {
    expect printed_panel(design, index, 0).lines().all(line => line.size <= 80)
  }
}
