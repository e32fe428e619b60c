fn RowFormat.text(self, panel: Panel, entries: [Int]) -> List<Text> {
  var page = Page()
  @write_titles(edit page, panel)
  @write_rows(edit page, panel, entries)
  page.text.utf8_lossy().lines().map(line => "{line}")
}

test "leading digits appear at the top of a column, and where they change" {
  format = RowFormat(
    :log,
    5,
    Section { from: 11 * one / 10, to: 2 * one, step: one / 100, bend: 45 },
    closes_table: false,
  )
  panel = Panel { page: 1, first_row: 13, rows: 7, height: 4 }
  expect format.text(panel, [8991, 9342, 9691, 10037, 10380, 10721, 11059, 11394]) == [
    "   x   log x   d |    x   log x   d",
    "-----------------+-----------------",
    "1.23 0.08991 351 | 1.27 0.10380 341",
    "1.24    9342 349 | 1.28    0721 338",
    "1.25    9691 346 | 1.29    1059 335",
    "1.26 0.10037 343",
  ]
}

test "the table's last row has no difference" {
  format =
    RowFormat(:sin, 4, Section { from: 0, to: 90 * one, step: one, bend: 39 }, closes_table: true)
  expect format.row_count() == 91
  expect format.text(Panel { page: 1, first_row: 88, rows: 3, height: 3 }, [9994, 9998, 10000]) == [
    " x  sin x   d",
    "-------------",
    "88 0.9994   4",
    "89   9998   2",
    "90 1.0000    ",
  ]
}
