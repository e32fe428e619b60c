test "a long section fills the rest of its page, and then whole pages" {
  var position = Position { page: 1, lines_used: 20 }
  placement = position.place(301, 4, example_lines: 6)
  expect List.filled_by(placement.panel_count(), index => placement.panel(index)) == [
    Panel { page: 1, first_row: 0, rows: 80, height: 20 },
    Panel { page: 2, first_row: 80, rows: 200, height: 50 },
    Panel { page: 3, first_row: 280, rows: 21, height: 10 },
  ]
  expect position == Position { page: 3, lines_used: 16 }
}

test "a short section takes the last lines of a page, if there are enough" {
  var position = Position { page: 1, lines_used: 44 }
  expect position.place(20, 4, example_lines: 6).first_page == 1
  expect position == Position { page: 1, lines_used: 60 }
  position.lines_used = 45
  expect position.place(20, 4, example_lines: 6).first_page == 2
}

test "longer examples stay with the section's first rows" {
  var position = Position { page: 1, lines_used: 39 }
  expect position.place(20, 4, example_lines: 11).first_page == 1
  expect position == Position { page: 1, lines_used: 60 }
  position.lines_used = 40
  expect position.place(20, 4, example_lines: 11).first_page == 2
}

type FewRows = Int where 1 <= it <= 2000
type FewColumns = Int where 1 <= it <= 8

test "no page overflows or is skipped" (sections: List<(FewRows, FewColumns)>) {
  examples = each(6, 11)
  var position = Position { page: 1, lines_used: 15 }, used: List<Int> = [15]
  for (rows, columns) in sections {
    placement = position.place(rows, columns, examples)
    for index in 0..placement.panel_count() {
      panel = placement.panel(index)
      if panel.page > used.size { used.push(1) }
      expect panel.page == used.size
      gaps = panel.height.ceil_div(10) - 1
      used[panel.page - 1] += 5 + panel.height + gaps + if index == 0 { examples } else { 0 }
    }

    expect position == Position { page: used.size, lines_used: used[used.size - 1] }
  }

  expect used.all(lines => lines <= 60)
}
