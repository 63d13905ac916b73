// Cells, spans and rectangles.
//
// Rows, columns and grid lines all count from 1, as they do in CSS. Row 1 lies between row lines 1
// and 2.

pub type Axis = row | column

pub data Cell { row: Int, column: Int }

Cell is Shown {
  fn text(self) -> Text { "row {@row}, column {@column}" }
}

// Whether this cell comes first in reading order.
pub fn Cell.is_before(self, other: Cell) -> Bool {
  claim result == ((@row, @column) < (other.row, other.column))

  @row < other.row or (@row == other.row and @column < other.column)
}

pub spec fn is_in_reading_order(cells: [Cell]) -> Bool {
  every later in 0..cells.size {
    every earlier in 0..later { cells[earlier].is_before(cells[later]) }
  }
}

// The rows or columns that lie between two grid lines. There's always at least one.
pub data Span { start: Int, end: Int } where 1 <= start < end

// Returns the number of the last row or column. The first is `start`.
pub fn Span.last(self) -> Int { @end - 1 }

// Returns how many rows or columns there are.
pub fn Span.count(self) -> Int { @end - @start }

pub fn Span.has(self, track: Int) -> Bool { @start <= track < @end }

// Returns the shortest span that holds both.
pub fn around(a: Span, b: Span) -> Span {
  Span { start: min(a.start, b.start), end: max(a.end, b.end) }
}

pub data Rect { rows: Span, columns: Span }

Rect is Shown {
  fn text(self) -> Text { "{describe(:row, @rows)}, {describe(:column, @columns)}" }
}

pub fn Rect.has(self, cell: Cell) -> Bool {
  // Most of the package's claims rest on this function.
  claim result
    == (@rows.start <= cell.row <= @rows.last()
      and @columns.start <= cell.column <= @columns.last())

  @rows.has(cell.row) and @columns.has(cell.column)
}

// Returns the rectangle's cells, in reading order.
internal fn Rect.cells(self) -> List<Cell> {
  claim every cell: Cell { result.has(cell) == @has(cell) }
  claim is_in_reading_order(result)

  var cells = List<Cell>()
  for row in @rows.start..@rows.end {
    for column in @columns.start..@columns.end { cells.push(Cell { row, column }) }
  }

  cells
}

pub fn Rect.along(self, axis: Axis) -> Span {
  claim result == if axis == :row { @rows } else { @columns }

  match axis {
    :row => @rows
    :column => @columns
  }
}

fn describe(axis: Axis, span: Span) -> Text {
  if span.count() == 1 {
    "{axis.name} {span.start}"
  } else {
    "{axis.name}s {span.start}-{span.last()}"
  }
}
