const banner = Rect { rows: Span { start: 1, end: 2 }, columns: Span { start: 2, end: 5 } }

test "a rectangle has the cells between its lines, and none past them" {
  row = each(0..4)
  column = each(0..7)
  expect banner.has(Cell { row, column }) == (row == 1 and [2, 3, 4].has(column))
}

test "a rectangle is shown by its row and column numbers" {
  expect "{banner}" == "row 1, columns 2-4"
  expect banner.along(:row).count() == 1 and banner.along(:column).count() == 3
}
