// Lemmas and loop invariants for shapes.stet.
part of shapes

// If a name fills any rectangle, it's the one that the name outlines.
proof fn only_rectangle(picture: Picture, name: Str, outline: Rect, rect: Rect) {
  require picture.is_outline(name, outline), picture.fills(name, rect)

  claim rect == outline

  top = outline.rows.start
  left = outline.columns.start

  // The cells on both sides of the outline's four edges fix the rectangle's edges.
  look_at(picture, name, rect, top, left)
  look_at(picture, name, rect, top - 1, left)
  look_at(picture, name, rect, top, left - 1)
  look_at(picture, name, rect, outline.rows.end - 1, left)
  look_at(picture, name, rect, outline.rows.end, left)
  look_at(picture, name, rect, top, outline.columns.end - 1)
  look_at(picture, name, rect, top, outline.columns.end)
}

proof fn look_at(picture: Picture, name: Str, rect: Rect, row: Int, column: Int) {
  require picture.fills(name, rect)

  claim picture.holds(Cell { row, column }, name) == rect.has(Cell { row, column })
}

spec fn Picture.is_solid(self, name: Str, rect: Rect) -> Bool {
  every cell: Cell {
    if rect.has(cell) { @holds(cell, name) }
  }
}

// Every named cell that's read before this one is in its name's area.
spec fn Picture.is_covered_before(self, areas: Map<Text, Rect>, row: Int, column: Int) -> Bool {
  every cell: Cell {
    if (cell.row < row or (cell.row == row and cell.column < column))
        and @name_at(cell.row, cell.column) is some(name) {
      areas.get(name) is some(rect) and rect.has(cell)
    }
  }
}

spec fn Picture.lists_empty_before(self, cells: [Cell], next: Cell) -> Bool {
  is_in_reading_order(cells)
    and (every cell in cells { cell.is_before(next) })
    and every cell: Cell {
      cells.has(cell) == (cell.is_before(next) and @is_empty_at(cell))
    }
}
