// Lemmas for reshaping.stet.
part of reshaping

// A rectangle that's around two others is around all of their outline.
proof fn union_spans(area: Rect, cells: Rect, outline: Rect) {
  require outline.rows == around(area.rows, cells.rows)
  require outline.columns == around(area.columns, cells.columns)

  claim every rect: Rect {
    if is_around_union(rect, area, cells) {
      covers(rect.rows, outline.rows) and covers(rect.columns, outline.columns)
    }
  } by {
    if is_around_union(rect, area, cells) {
      prove rect.has(Cell { row: area.rows.start, column: area.columns.start })
      prove rect.has(Cell { row: area.rows.last(), column: area.columns.last() })
      prove rect.has(Cell { row: cells.rows.start, column: cells.columns.start })
      prove rect.has(Cell { row: cells.rows.last(), column: cells.columns.last() })
    }
  }
}

// If no side of an outline is given up whole, it keeps two opposite corners.
proof fn rest_spans(area: Rect, cells: Rect, outline: Rect) {
  spec (top, left) = (outline.rows.start, outline.columns.start)
  spec (bottom, right) = (outline.rows.last(), outline.columns.last())

  require covers(area.rows, outline.rows), covers(area.columns, outline.columns)
  require not covers(cells.columns, outline.columns)
    or not (cells.rows.has(top) or cells.rows.has(bottom))
  require not covers(cells.rows, outline.rows)
    or not (cells.columns.has(left) or cells.columns.has(right))

  claim every rect: Rect {
    if is_around_rest(rect, area, cells) {
      covers(rect.rows, outline.rows) and covers(rect.columns, outline.columns)
    }
  } by {
    if is_around_rest(rect, area, cells) {
      prove cells.has(Cell { row: top, column: left }) or rect.has(Cell { row: top, column: left })
      prove cells.has(Cell { row: top, column: right })
        or rect.has(Cell { row: top, column: right })
      prove cells.has(Cell { row: bottom, column: left })
        or rect.has(Cell { row: bottom, column: left })
      prove cells.has(Cell { row: bottom, column: right })
        or rect.has(Cell { row: bottom, column: right })
    }
  }
}
