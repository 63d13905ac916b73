// A slow, plain version of a change, which writes into a table of cells. "." is an empty one.
import gridareas { Cell, Grid, Rect, Span }

pub data Table { rows: List<List<Text>> }

pub fn table_of(grid: Grid) -> Table {
  rows = List.filled_by(grid.count(:row), y => {
    List.filled_by(grid.count(:column), x => {
      copy grid.name_at(Cell { row: y + 1, column: x + 1 }) else "."
    })
  })

  Table { rows }
}

pub fn Table.written(self, name: Str, rect: Rect) -> Table {
  var rows = @rows
  for cell in @cells() {
    if rect.has(cell) { rows[cell.row - 1][cell.column - 1] = name }
  }

  Table { rows }
}

// Returns the names in the order that they first appear.
pub fn Table.names(self) -> List<Text> {
  Set.of(@rows.flat_map(row => row)).keys().filter(name => name != ".")
}

pub fn Table.cells_of(self, name: Str) -> List<Cell> {
  @cells().filter(cell => @rows[cell.row - 1][cell.column - 1] == name)
}

// Says what's wrong with the first of these names that isn't a rectangle.
pub fn Table.flaw(self, names: [Text]) -> Text? {
  for name in names {
    cells = @cells_of(name)
    if cells.is_empty() { continue }
    outline = Rect {
      rows: span_of(cells.map(cell => cell.row)),
      columns: span_of(cells.map(cell => cell.column)),
    }

    if @cells().first_where(cell => outline.has(cell) and not cells.has(cell)) is some(hole) {
      return "{name} in {outline} lacks {hole}"
    }
  }

  none
}

fn Table.cells(self) -> List<Cell> {
  width = @rows[0].size
  List.filled_by(@rows.size * width, at => Cell { row: at / width + 1, column: at % width + 1 })
}

fn span_of(tracks: [Int]) -> Span {
  sorted = tracks.sorted()
  Span { start: sorted[0], end: sorted[sorted.size - 1] + 1 }
}
