// Finds the rectangle that each name fills in a table of cells, or a cell that spoils one.
import ./geometry { Cell, Rect, Span }

// The name in each cell, row by row. An empty cell has none.
pub data Picture { rows: List<List<Str?>> }

pub fn Picture.blank(height: Size, width: Size) -> Picture {
  row: List<Str?> = List.filled(width, none)
  Picture { rows: List.filled(height, row) }
}

// The rectangle has to be inside the picture.
pub fn Picture.fill(edit self, rect: Rect, name: Str) {
  from name

  for row in rect.rows.start..rect.rows.end {
    for column in rect.columns.start..rect.columns.end { @rows[row - 1][column - 1] = name }
  }
}

// Returns none for a cell that's empty or outside the picture.
pub fn Picture.name_at(self, row: Int, column: Int) -> Str? {
  if 1 <= row <= @rows.size and 1 <= column <= @rows[row - 1].size {
    @rows[row - 1][column - 1]
  } else {
    none
  }
}

// Returns the cells that have no name, in reading order.
pub fn Picture.empty_cells(self) -> List<Cell> {
  var cells = List<Cell>()
  for row in 1..@rows.size + 1 {
    for column in 1..@rows[row - 1].size + 1 {
      if @name_at(row, column) is none { cells.push(Cell { row, column }) }
    }
  }

  cells
}

// A hole lacks the name, though it's inside the name's rectangle. A stray has the name, though it's
// outside.
pub type FlawKind = hole | stray

// `outline` is the rectangle that the name's first cell begins. It reaches as far right, and as far
// down, as the name goes on from that cell.
pub data Flaw { name: Text, kind: FlawKind, cell: Cell, outline: Rect }

// Returns each name's rectangle, in the order that the names first appear.
//
// Each cell is read a few times at most, since the rectangles that are found don't overlap, and the
// first flaw ends the search.
pub fn find_areas(picture: Picture) -> Map<Text, Rect> fails Flaw {
  var areas = Map<Text, Rect>()
  for row in 1..picture.rows.size + 1 {
    for column in 1..picture.rows[row - 1].size + 1 {
      name = picture.name_at(row, column) else continue
      cell = Cell { row, column }
      if areas.get(name) is some(outline) {
        if not outline.has(cell) { fail Flaw { name, kind: :stray, cell, outline } }
      } else {
        outline = outline_from(picture, name, cell)
        if find_hole(picture, name, outline) is some(hole) {
          fail Flaw { name, kind: :hole, cell: hole, outline }
        }

        areas[name] = outline
      }
    }
  }

  areas
}

fn outline_from(picture: Picture, name: Str, corner: Cell) -> Rect {
  var bottom = corner.row + 1, right = corner.column + 1
  while picture.name_at(bottom, corner.column) == name { bottom += 1 }
  while picture.name_at(corner.row, right) == name { right += 1 }
  Rect {
    rows: Span { start: corner.row, end: bottom },
    columns: Span { start: corner.column, end: right },
  }
}

fn find_hole(picture: Picture, name: Str, outline: Rect) -> Cell? {
  for row in outline.rows.start..outline.rows.end {
    for column in outline.columns.start..outline.columns.end {
      if picture.name_at(row, column) != name { return Cell { row, column } }
    }
  }

  none
}
