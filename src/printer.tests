// These tests read the printed pages as a person would, and know nothing of how they were laid out.
import ./curve { Curve, Places, fine, fine_places, fine_unit, max_places, one }
import ./helpers { Mark, between, true_entry }
import ./range { Range, whole }

data Row { x: Int, entry: Int, difference: Int?, step: Int, error_hundredths: Int }

fn printed(design: Design) -> Text {
  var out = List<u8>()
  print(design, piece => out.extend(piece))
  out.utf8_lossy()
}

// Reads a decimal such as 1.25, in units of the given place.
fn number(text: Str, places: Size) -> Int {
  (whole, fraction) = text.cut('.')
  "{whole}{(fraction else "").pad_end(places, '0')}".to_int() else panic("{text} isn't a number")
}

// The text has to begin with the form's lines, word for word, where <name> stands for a figure.
// Returns the figures by their names.
fn figures(text: Str, form: Str) -> Map<Text, Text> {
  var found = Map<Text, Text>()
  lines = text.lines()
  for line_index, line in form.lines() {
    (words, patterns) = (lines[line_index].words().list(), line.words().list())
    expect words.size == patterns.size
    for index, pattern in patterns {
      (before, some(rest)) = pattern.cut('<') else {
        expect words[index] == pattern
        continue
      }

      (name, some(after)) = rest.cut('>') else panic("a name ends with >")
      expect words[index].starts_with(before) and words[index].ends_with(after)
      found[name] = words[index].trim_prefix(before).trim_suffix(after)
    }
  }

  found
}

const heading_form =
  "<number>: x from <from> to <to> in steps of <step>. Error at most <error> units."

fn read_rows(text: Str) -> List<Row> {
  var rows = List<Row>()
  for panel in text.split_text("\nSection ").list()[1..] {
    lines = panel.lines()
    heading = figures(lines[0], heading_form)
    (step, error_hundredths) = (number(heading["step"], 12), number(heading["error"], 2))
    rule = lines.find_where(line => line.starts_with("---")) else panic("a panel has a rule")
    body = lines[rule + 1..].filter(line => not line.is_blank() and not line.contains("page"))
    for column in 0..=lines[rule].count("+") {
      var full_entry = ""
      for line in body {
        cell = line.split('|').get(column) else continue
        fields = cell.words().list()
        [x, digits, ..] = fields else panic("a row has an x and an entry")
        if digits.has('.') { full_entry = digits }
        entry = full_entry[..full_entry.size - digits.size] + digits
        rows.push(Row {
          x: number(x, 12),
          entry: number(entry.replace(".", ""), 0),
          difference: fields.get(2).map(field => number(field, 0)),
          step,
          error_hundredths,
        })
      }
    }
  }

  rows
}

test "the pages read back as every row's correct entry and difference" {
  (curve, places) = (each(Curve.all), each(1..=6))
  rows = read_rows(printed(Design(whole(curve), places, backwards: false)))
  expect rows[0].x == curve.first
  for index, row in rows {
    expect row.entry == true_entry(curve, row.x, places)
    if rows.get(index + 1) is some(next) {
      expect next.x == row.x + row.step
      expect row.difference == next.entry - row.entry
    } else {
      expect row.x == curve.last and row.difference is none
    }
  }
}

type FewPlaces = Int where 1 <= it <= 6

test "a part has exactly the whole table's rows from its start to its end" (
  curve: Curve,
  places: FewPlaces,
  a: Mark,
  b: Mark,
) {
  range = between(curve, a, b) else return
  rows = read_rows(printed(Design(range, places, backwards: false)))
  expect rows.map(row => (row.x, row.entry, row.difference))
    == read_rows(printed(Design(whole(curve), places, backwards: false)))
      .filter(row => range.from <= row.x <= range.to)
      .map(row => (row.x, row.entry, if row.x == range.to { none } else { row.difference }))
}

test "reading between any two rows stays within the stated error" {
  (curve, places) = (each(Curve.all), each(1..=5))
  for row in read_rows(printed(Design(whole(curve), places, backwards: false))) {
    difference = row.difference else continue
    for hundredths in [7, 49, 50, 81] {
      answer = row.entry + (hundredths * difference + 50) / 100
      truth = true_entry(curve, row.x + row.step * hundredths / 100, places + 4)
      expect (answer * 10_000 - truth).abs() <= row.error_hundredths * 100
    }
  }
}

test "prints as many pages as were designed, and each fits the paper" {
  design = Design(whole(each(Curve.all)), each(1..=8), backwards: each(false, true))
  text = printed(design)
  pages = text.split(form_feed).list()
  expect pages.size == design.pages
  for index, page in pages {
    lines = page.lines()
    expect lines[0].ends_with("page {index + 1} of {pages.size}")
    expect lines.size <= 60 and lines.all(line => line.size <= 80)
  }
}

// Writes one panel on a page of its own, without the millions of pages that may come before it.
fn printed_panel(design: Design, section_index: Int, panel_index: Int) -> Text {
  placed = design.sections[section_index]
  (section, panel) = (placed.section, placed.placement.panel(panel_index))
  from = section.from + panel.first_row * section.step
  var engine = Engine(design.range.curve, design.places, section.step, from, section.to)
  var entries = List.filled(min(panel.rows, (section.to - from) / section.step) + 1, 0)
  engine.fill(edit entries)

  var page = Page()
  start_page(edit page, lessons.title(design.range, design.places), panel.page, design.pages)
  if panel_index == 0 {
    for _ in page_head_lines..placed.placement.lines_above { page.write_line("") }
  }

  heading = lessons.heading(section_index + 1, section)
  write_panel(edit page, design, section_index, heading, panel_index, entries)
  page.text.utf8_lossy()
}

const example_form = """
  <x> is <fraction> of a step past the row for <row_x>.
      that row's entry                             <entry>
      <factor> * <d> = <product>, rounded         +<added>
      <function> <argument>                        <answer>
      true value, to 2 more places                 <truth>
  """

fn example_figures(text: Str) -> Map<Text, Text> {
  (_, some(example)) = text.cut_text("Example: ") else panic("a section opens with an example")
  figures(example, example_form)
}

// Works the example from the printed rows, and compares each of its figures.
fn check_example(design: Design, text: Str, rows: [Row]) {
  said = example_figures(text)
  (x, hundredths) = (number(said["x"], 12), number(said["fraction"], 2))
  row = rows.last_where(row => row.x <= x) else panic("the example's row is on its page")
  difference = row.difference else panic("the example is between two rows")
  added = (hundredths * difference + 50) / 100
  expect 100 * (x - row.x) == hundredths * row.step
  expect number(said["row_x"], 12) == row.x
  expect number(said["entry"], design.places) == row.entry
  expect number(said["factor"], 2) == hundredths and number(said["d"], 0) == difference
  expect number(said["product"], 2) == hundredths * difference
  expect said["added"] == "{added}"
  expect said["function"] == design.range.curve.name and number(said["argument"], 12) == x
  expect number(said["answer"], design.places) == row.entry + added
}

fn fine_number(text: Str) -> i128 {
  (whole, fraction) = text.cut('.')
  i128.parse("{whole}{(fraction else "").pad_end(fine_places, '0')}")
}

fn places_in(text: Str) -> Size { (text.cut('.').1 else "").size }

// The second example comes straight after the first, and a blank line.
fn backward_figures(text: Str, has_difference: Bool) -> Map<Text, Text> {
  (_, some(examples)) = text.cut_text("Example: ") else panic("a section opens with an example")
  division = if has_difference { "<dividend> / <d>, rounded" } else { "no d, so add nothing" }
  form = """
    Backwards: <value> is <units> <noun> past the row for <row_x>.
        {division}                     <fraction>
        <start> + <factor> * <step>    <found>
        true x, to 2 more places       <truth>
    """
  figures(examples.lines()[example_form.lines().size + 1..].join("\n"), form)
}

// Reads the first example's answer backwards from the printed rows, and compares each figure.
fn check_backward_example(design: Design, text: Str, rows: [Row]) {
  answer = example_figures(text)["answer"]
  value = number(answer, design.places)
  row = rows.last_where(row => row.entry <= value) else panic("the example's row is on its page")
  units = value - row.entry
  said = backward_figures(text, has_difference: row.difference is not none)
  expect said["value"] == answer and said["units"] == "{units}"
  expect number(said["row_x"], 12) == row.x

  var digits = 0, numerator = 0
  if row.difference is some(difference) {
    expect units < difference
    expect said["dividend"] == "{units}" and said["d"] == "{difference}"
    digits = "{difference}".size
    numerator = units.mul_div(Int(10).pow(digits), difference, :half_up)
      else panic("it's below the denominator")
  } else {
    expect design.range != whole(design.range.curve)
    expect units == 0 and said["fraction"] == "0"
  }

  denominator = Int(10).pow(digits)
  expect number(said["fraction"], digits) == numerator and places_in(said["fraction"]) == digits
  expect number(said["start"], 12) == row.x and number(said["step"], 12) == row.step
  expect said["factor"] == said["fraction"]
  expect fine_number(said["found"]) == fine(row.x) + fine(row.step) / denominator * numerator
  expect places_in(said["found"]) == digits + places_in(said["step"])
  expect places_in(said["truth"]) == places_in(said["found"]) + 2
  check_true_x(design.range.curve, design.places, value, said["truth"])
}

// The curve passes the value within half of the last place that's printed.
fn check_true_x(curve: Curve, places: Places, value: Int, printed_x: Str) {
  half = fine_unit(places_in(printed_x)) / 2
  for (offset, is_above) in [(-half, false), (half, true)] {
    x = fine_number(printed_x) + offset

    // The values 0 and 1 are at the curve's own ends, and there's no halfway point beyond those.
    if x < fine(curve.first) or x > fine(curve.last) {
      expect value == if is_above { Int(10).pow(places) } else { 0 }
      continue
    }

    expect curve.fine_value(x).in_units(places).is_at_least(value) == is_above
  }
}

fn check_sections(range: Range, places: Places, backwards: Bool) {
  (curve, design) = (range.curve, Design(range, places, backwards))
  for index, placed in design.sections {
    last = placed.placement.panel_count() - 1
    for panel_index in Set.of([0, last / 2, last]) {
      text = printed_panel(design, index, panel_index)
      expect text.lines().size <= 60 and text.lines().all(line => line.size <= 80)

      rows = read_rows(text)
      if panel_index == 0 { check_example(design, text, rows) }
      if panel_index == 0 and backwards { check_backward_example(design, text, rows) }
      var x =
        placed.section.from + placed.placement.panel(panel_index).first_row * placed.section.step
      var entry = true_entry(curve, x, places)
      for row in rows {
        expect row.x == x and row.entry == entry
        expect (row.difference is none) == (x == range.to)
        difference = row.difference else continue
        x += row.step
        entry = true_entry(curve, x, places)
        expect row.entry + difference == entry
      }

      if panel_index == last { expect x == placed.section.to }
    }
  }
}

test "in every table, each section's first, middle and last pages read back" {
  set_time_limit(120s)
  check_sections(whole(each(Curve.all)), each(1..=max_places), backwards: each(false, true))
}

test "in a part, each section's first, middle and last pages read back" (
  curve: Curve,
  places: Places,
  a: Mark,
  b: Mark,
  backwards: Bool,
) {
  set_time_limit(120s)
  check_sections(between(curve, a, b) else return, places, backwards)
}

// Entries repeat in these, so an example's answer can be the closing row's.
test "in every short part with few places, the rows and both examples read back" {
  set_time_limit(120s)
  (curve, places, length) = (each(Curve.all), each(1..=4), each(1, 2, 5, 19))
  for start in 0..=90 - length {
    range = between(curve, start, start + length) else panic("they differ")
    check_sections(range, places, backwards: true)
  }
}

// A part's start decides its examples' rows and fractions, and the finest ones nearly fill a line.
test "wherever a part starts, each section's opening fits the page" {
  set_time_limit(120s)
  (curve, places, start) = (each(Curve.all), each(16..=max_places), each(0..90))
  design = Design(between(curve, start, 90) else panic("they differ"), places, backwards: true)
  for index in 0..design.sections.size {
    expect printed_panel(design, index, 0).lines().all(line => line.size <= 80)
  }
}
