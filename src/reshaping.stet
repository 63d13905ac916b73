// What becomes of one area when a rectangle of cells is written over.
//
// This works on rectangles and not on a Picture, where a long name would be compared again in each
// of its cells. `max_expansion` bounds that work for a text, but nothing does for a change.
part proofs/reshaping

import ./geometry { Cell, Rect, Span, around }

// `outline` is the smallest rectangle around the cells that would have the name, and `cell` is the
// first one in it that wouldn't.
pub data Hole { name: Text, cell: Cell, outline: Rect }

// Returns the rectangle that an area fills once it has gained `cells`.
pub fn grown(name: Str, area: Rect, cells: Rect) -> Rect fails Hole {
  claim if succeeds {
    every cell: Cell { result.has(cell) == (area.has(cell) or cells.has(cell)) }
  }

  claim if fails hole {
    hole.is_of(name) and not (area.has(hole.cell) or cells.has(hole.cell)) and every rect: Rect {
      if is_around_union(rect, area, cells) { rect.has(hole.cell) }
    }
  }

  outline = Rect {
    rows: around(area.rows, cells.rows),
    columns: around(area.columns, cells.columns),
  }

  proof union_spans(area, cells, outline)
  check_filled(name, outline, cell => area.has(cell) or cells.has(cell))
  outline
}

// Returns the rectangle that an area fills once it has given up `cells`, or none if it has no more.
pub fn shrunk(name: Str, area: Rect, cells: Rect) -> Rect? fails Hole {
  claim if succeeds {
    every cell: Cell {
      (result is some(rest) and rest.has(cell)) == (area.has(cell) and not cells.has(cell))
    }
  }

  claim if fails hole {
    hole.is_of(name) and cells.has(hole.cell) and every rect: Rect {
      if is_around_rest(rect, area, cells) { rect.has(hole.cell) }
    }
  }

  // An edge moves only if it's given up from one end to the other.
  var outline = area
  if covers(cells.columns, area.columns) { outline.rows = try trimmed(area.rows, cells.rows) }
  if covers(cells.rows, area.rows) { outline.columns = try trimmed(area.columns, cells.columns) }
  proof rest_spans(area, cells, outline)
  check_filled(name, outline, cell => not cells.has(cell))
  outline
}

fn check_filled(name: Str, outline: Rect, has_name: pure fn(Cell) -> Bool) fails Hole {
  for row in outline.rows.start..outline.rows.end {
    for column in outline.columns.start..outline.columns.end {
      cell = Cell { row, column }
      if not has_name(cell) { fail Hole { name, cell, outline } }
    }
  }
}

fn covers(outer: Span, inner: Span) -> Bool {
  outer.start <= inner.start and inner.end <= outer.end
}

// Takes the cut's tracks off either end of the span. A cut in its middle leaves it as it is.
fn trimmed(span: Span, cut: Span) -> Span? {
  start = if cut.has(span.start) { cut.end } else { span.start }
  end = if cut.has(span.last()) { cut.start } else { span.end }
  if start < end { Span { start, end } } else { none }
}

// The claims are written in these terms.

pub spec fn Hole.is_of(self, name: Str) -> Bool { @name == name and @outline.has(@cell) }

pub spec fn is_around_union(rect: Rect, area: Rect, cells: Rect) -> Bool {
  every cell: Cell {
    if area.has(cell) or cells.has(cell) { rect.has(cell) }
  }
}

pub spec fn is_around_rest(rect: Rect, area: Rect, cells: Rect) -> Bool {
  every cell: Cell {
    if area.has(cell) and not cells.has(cell) { rect.has(cell) }
  }
}
