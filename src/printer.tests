// These tests read the printed pages as a person would, and know nothing of how they were laid out.
import ./curve { Curve, Places, one }

data Row { x: Int, entry: Int, difference: Int?, step: Int, error_hundredths: Int }

fn printed(design: Design) -> Text {
  var out = List<u8>()
  print(design, piece => out.extend(piece))
  out.utf8_lossy()
}

// Reads a decimal such as 1.25, in units of the given place.
fn number(text: Str, places: Size) -> Int {
  (whole, fraction) = text.cut('.')
  "{whole}{(fraction else "").pad_end(places, '0')}".to_int() else panic("{text} isn't a number")
}

fn read_rows(text: Str) -> List<Row> {
  var rows = List<Row>()
  for panel in text.split_text("\nSection ").list()[1..] {
    lines = panel.lines()
    heading = lines[0].words().list()
    (step, error_hundredths) = (number(heading[9].trim_suffix("."), 12), number(heading[13], 2))
    rule = lines.find_where(line => line.starts_with("---")) else panic("a panel has a rule")
    body = lines[rule + 1..].filter(line => not line.is_blank() and not line.contains("page"))
    for column in 0..=lines[rule].count("+") {
      var full_entry = ""
      for line in body {
        cell = line.split('|').get(column) else continue
        fields = cell.words().list()
        if fields[1].has('.') { full_entry = fields[1] }
        entry = full_entry[..full_entry.size - fields[1].size] + fields[1]
        rows.push(Row {
          x: number(fields[0], 12),
          entry: number(entry.replace(".", ""), 0),
          difference: fields.get(2).map(field => number(field, 0)),
          step,
          error_hundredths,
        })
      }
    }
  }

  rows
}

fn true_value(curve: Curve, x: Int, places: Size) -> Int {
  curve.rounded(x, places).to_integer().to_int() else panic("it fits")
}

test "the pages read back as every row's correct entry and difference" {
  (curve, places) = (each(Curve.all), each(1..=6))
  rows = read_rows(printed(Design(curve, places)))
  expect rows[0].x == curve.first
  for index, row in rows {
    expect row.entry == true_value(curve, row.x, places)
    if rows.get(index + 1) is some(next) {
      expect next.x == row.x + row.step
      expect row.difference == next.entry - row.entry
    } else {
      expect row.x == curve.last and row.difference is none
    }
  }
}

test "reading between any two rows stays within the stated error" {
  (curve, places) = (each(Curve.all), each(1..=5))
  for row in read_rows(printed(Design(curve, places))) {
    difference = row.difference else continue
    for hundredths in [7, 49, 50, 81] {
      answer = row.entry + (hundredths * difference + 50) / 100
      truth = true_value(curve, row.x + row.step * hundredths / 100, places + 4)
      expect (answer * 10_000 - truth).abs() <= row.error_hundredths * 100
    }
  }
}

test "prints as many pages as were designed, and each fits the paper" {
  design = Design(each(Curve.all), each(1..=8))
  text = printed(design)
  pages = text.split(form_feed).list()
  expect pages.size == design.pages
  for index, page in pages {
    lines = page.lines()
    expect lines[0].ends_with("page {index + 1} of {pages.size}")
    expect lines.size <= 60 and lines.all(line => line.size <= 80)
  }
}
