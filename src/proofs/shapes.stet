// Lemmas and loop invariants for shapes.stet.
part of shapes

// If a name fills any rectangle, it's the one that the name outlines.
proof fn only_rectangle(picture: Picture, name: Str, outline: Rect, rect: Rect) {
  require picture.is_outline(name, outline), picture.fills(name, rect)

  claim rect == outline

  top = outline.rows.start
  left = outline.columns.start

  // The cells on both sides of the outline's four edges fix the rectangle's edges.
  look_at(picture, name, rect, Cell { row: top, column: left })
  look_at(picture, name, rect, Cell { row: top - 1, column: left })
  look_at(picture, name, rect, Cell { row: top, column: left - 1 })
  look_at(picture, name, rect, Cell { row: outline.rows.end - 1, column: left })
  look_at(picture, name, rect, Cell { row: outline.rows.end, column: left })
  look_at(picture, name, rect, Cell { row: top, column: outline.columns.end - 1 })
  look_at(picture, name, rect, Cell { row: top, column: outline.columns.end })
}

// It takes a Cell, whose numbers fit in an Int by its type. A caller's release wouldn't infer that
// of a bare row and column, since a proof's numbers can be of any size.
proof fn look_at(picture: Picture, name: Str, rect: Rect, cell: Cell) {
  require picture.fills(name, rect)

  claim picture.holds(cell, name) == rect.has(cell)
}

// Each area is its name's outline, and `first_hole` is the first hole in any of them.
spec fn Picture.has_outlines(self, areas: Map<Text, Rect>, first_hole: Flaw?) -> Bool {
  (every name, rect in areas { @is_first_outline(name, rect) })
    and (if first_hole is some(hole) { @has_flaw(hole) })
    and every name, rect in areas {
      every cell: Cell {
        if rect.has(cell) and not @holds(cell, name) {
          first_hole is some(hole) and not cell.is_before(hole.cell)
        }
      }
    }
}

// A name has only one outline that begins at its first cell.
proof fn only_outline(picture: Picture, name: Str, a: Rect, b: Rect) {
  require picture.is_first_outline(name, a), picture.is_first_outline(name, b)

  claim a == b
}

// There's no flaw before a cell that the search has reached, unless it's the hole that's waiting.
proof fn nothing_is_missed(
  picture: Picture,
  areas: Map<Text, Rect>,
  first_hole: Flaw?,
  next: Cell,
) {
  require picture.has_outlines(areas, first_hole)
  require picture.is_covered_before(areas, next.row, next.column)
  require if first_hole is some(hole) { not hole.cell.is_before(next) }

  claim picture.is_flawless_before(next)

  prove every flaw: Flaw {
    if picture.has_flaw(flaw) { not flaw.cell.is_before(next) }
  } by {
    corner = Cell { row: flaw.outline.rows.start, column: flaw.outline.columns.start }
    prove picture.holds(corner, flaw.name)
    prove not flaw.cell.is_before(corner)
    if areas.get(flaw.name) is some(rect) { only_outline(picture, flaw.name, rect, flaw.outline) }
  }
}

// Every named cell that's read before this one is in its name's area.
spec fn Picture.is_covered_before(self, areas: Map<Text, Rect>, row: Int, column: Int) -> Bool {
  every cell: Cell {
    if (cell.row < row or (cell.row == row and cell.column < column))
        and @name_at(cell.row, cell.column) is some(name) {
      areas.get(name) is some(rect) and rect.has(cell)
    }
  }
}

spec fn Picture.lists_empty_before(self, cells: [Cell], next: Cell) -> Bool {
  is_in_reading_order(cells)
    and (every cell in cells { cell.is_before(next) })
    and every cell: Cell {
      cells.has(cell) == (cell.is_before(next) and @is_empty_at(cell))
    }
}
