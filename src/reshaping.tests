// The rectangle from one corner's cell to the other's.
fn rect(top: Int, left: Int, bottom: Int, right: Int) -> Rect {
  Rect { rows: Span { start: top, end: bottom + 1 }, columns: Span { start: left, end: right + 1 } }
}

const square = rect(2, 2, 4, 4)

test "an area grows along a whole side, or into cells that hold it" {
  expect grown("a", square, rect(2, 5, 4, 6)) == rect(2, 2, 4, 6)
  expect grown("a", square, rect(1, 2, 3, 4)) == rect(1, 2, 4, 4)
  expect grown("a", square, rect(1, 1, 5, 5)) == rect(1, 1, 5, 5)
  expect grown("a", square, rect(3, 3, 3, 3)) == square
}

test "an area can't grow into an L, a cross or two parts" {
  expect grown("a", square, rect(2, 5, 3, 5)) fails Hole { cell: Cell { row: 4, column: 5 }, .. }
  expect grown("a", square, rect(3, 1, 3, 5)) fails Hole { cell: Cell { row: 2, column: 1 }, .. }
  expect grown("a", square, rect(2, 6, 4, 6)) fails Hole { cell: Cell { row: 2, column: 5 }, .. }
}

test "an area gives up a whole side, all of its cells, or none" {
  expect shrunk("a", square, rect(1, 1, 2, 5)) == rect(3, 2, 4, 4)
  expect shrunk("a", square, rect(2, 3, 4, 4)) == rect(2, 2, 4, 2)
  expect shrunk("a", square, each(square, rect(1, 1, 5, 5))) is none
  expect shrunk("a", square, each(rect(1, 1, 1, 5), rect(2, 5, 4, 5), rect(5, 5, 5, 5))) == square
}

test "an area can't give up a corner, a notch, its middle or a stripe" {
  expect shrunk("a", square, rect(1, 1, 2, 2)) fails Hole { cell: Cell { row: 2, column: 2 }, .. }
  expect shrunk("a", square, rect(3, 4, 3, 5)) fails Hole { cell: Cell { row: 3, column: 4 }, .. }
  expect shrunk("a", square, rect(3, 3, 3, 3)) fails Hole { cell: Cell { row: 3, column: 3 }, .. }
  expect shrunk("a", square, rect(1, 3, 5, 3)) fails Hole { cell: Cell { row: 2, column: 3 }, .. }
}
