// Finds the rectangle that each name fills in a table of cells, or a cell that spoils one.
part proofs/shapes

import ./geometry { Cell, Rect, Span, is_in_reading_order }

// The name in each cell, row by row. An empty cell has none.
pub data Picture { rows: List<List<Str?>> }

pub fn Picture.blank(height: Size, width: Size) -> Picture {
  claim result.has_size(height, width)
  claim every cell: Cell { result.name_at(cell.row, cell.column) is none }

  row: List<Str?> = List.filled(width, none)
  Picture { rows: List.filled(height, row) }
}

pub fn Picture.fill(edit self, rect: Rect, name: Str) {
  from name

  proved require rect.rows.last() <= @rows.size
  proved require every row in @rows { rect.columns.last() <= row.size }

  claim @is_filled_before(old self, rect, name, Cell { row: rect.rows.end, column: 0 })

  for row in rect.rows.start..rect.rows.end {
    for column in rect.columns.start..rect.columns.end {
      invariant @is_filled_before(old self, rect, name, Cell { row, column })

      @rows[row - 1][column - 1] = name
    }
  }
}

// Returns none for a cell that's empty or outside the picture.
pub fn Picture.name_at(self, row: Int, column: Int) -> Str? {
  if 1 <= row <= @rows.size and 1 <= column <= @rows[row - 1].size {
    @rows[row - 1][column - 1]
  } else {
    none
  }
}

// Returns the cells that have no name, in reading order.
pub fn Picture.empty_cells(self) -> List<Cell> {
  claim every cell: Cell { result.has(cell) == @is_empty_at(cell) }
  claim is_in_reading_order(result)

  var cells = List<Cell>()
  for row in 1..@rows.size + 1 {
    for column in 1..@rows[row - 1].size + 1 {
      invariant @lists_empty_before(cells, Cell { row, column })

      if @name_at(row, column) is none { cells.push(Cell { row, column }) }
    }
  }

  cells
}

// A hole lacks the name, though it's inside the name's rectangle. A stray has the name, though it's
// outside.
pub type FlawKind = hole | stray

// `outline` is the rectangle that the name's first cell begins. It reaches as far right, and as far
// down, as the name goes on from that cell.
pub data Flaw { name: Text, kind: FlawKind, cell: Cell, outline: Rect }

// Returns each name's rectangle, in the order that the names first appear. It fails with the flaw
// whose cell comes first in reading order.
//
// Each cell is read a few times at most, since a search for a hole only passes over its own name.
pub fn find_areas(picture: Picture) -> Map<Text, Rect> fails Flaw {
  claim if succeeds { picture.shows(result) }
  claim if fails flaw {
    picture.has_flaw(flaw) and picture.is_flawless_before(flaw.cell)
  }

  // A hole is found ahead of the search, so it waits in case there's a flaw before it.
  var areas = Map<Text, Rect>(), first_hole: Flaw? = none
  for row in 1..picture.rows.size + 1 {
    invariant picture.is_covered_before(areas, row, 1)

    for column in 1..picture.rows[row - 1].size + 1 {
      invariant picture.has_outlines(areas, first_hole)
      invariant picture.is_covered_before(areas, row, column)

      name = picture.name_at(row, column) else continue
      cell = Cell { row, column }
      if areas.get(name) is some(outline) {
        if not outline.has(cell) {
          if first_hole is some(hole) and not cell.is_before(hole.cell) {
            proof nothing_is_missed(picture, areas, first_hole, hole.cell)
            fail hole
          }

          // No hole is waiting ahead of this cell, so it's the first flaw.
          proof nothing_is_missed(picture, areas, first_hole, cell)
          fail Flaw { name, kind: :stray, cell, outline }
        }
      } else {
        outline = outline_from(picture, name, cell)
        if find_hole(picture, name, outline) is some(hole) and is_ahead_of(hole, first_hole) {
          first_hole = Flaw { name, kind: :hole, cell: hole, outline }
        }

        areas[name] = outline
      }
    }
  }

  if first_hole is some(flaw) {
    proof nothing_is_missed(picture, areas, first_hole, flaw.cell)
    fail flaw
  }

  areas
}

fn is_ahead_of(cell: Cell, found: Flaw?) -> Bool {
  if found is some(flaw) { cell.is_before(flaw.cell) } else { true }
}

fn outline_from(picture: Picture, name: Str, corner: Cell) -> Rect {
  require picture.name_at(corner.row, corner.column) == name
  proved require picture.is_absent_before(name, corner)

  claim picture.is_first_outline(name, result)

  prove not picture.holds(Cell { row: corner.row - 1, column: corner.column }, name)
  prove not picture.holds(Cell { row: corner.row, column: corner.column - 1 }, name)
  var bottom = corner.row + 1, right = corner.column + 1
  while picture.name_at(bottom, corner.column) == name { bottom += 1 }
  while picture.name_at(corner.row, right) == name { right += 1 }
  Rect {
    rows: Span { start: corner.row, end: bottom },
    columns: Span { start: corner.column, end: right },
  }
}

fn find_hole(picture: Picture, name: Str, outline: Rect) -> Cell? {
  claim if result is some(hole) { outline.has(hole) and not picture.holds(hole, name) }
  claim every cell: Cell {
    if outline.has(cell) and not picture.holds(cell, name) {
      result is some(hole) and not cell.is_before(hole)
    }
  }

  for row in outline.rows.start..outline.rows.end {
    for column in outline.columns.start..outline.columns.end {
      if picture.name_at(row, column) != name { return Cell { row, column } }
    }
  }

  none
}

// The claims are written in these terms.

pub spec fn Picture.holds(self, cell: Cell, name: Str) -> Bool {
  @name_at(cell.row, cell.column) == name
}

pub spec fn Picture.has_size(self, height: Int, width: Int) -> Bool {
  @rows.size == height and every row in @rows { row.size == width }
}

// The name has been written in the rectangle's cells up to `next`, and nothing else has changed.
pub spec fn Picture.is_filled_before(
  self,
  before: Picture,
  rect: Rect,
  name: Str,
  next: Cell,
) -> Bool {
  @rows.size == before.rows.size
    and (every at in 0..@rows.size { @rows[at].size == before.rows[at].size })
    and every cell: Cell {
      if rect.has(cell) and cell.is_before(next) {
        @holds(cell, name)
      } else {
        @name_at(cell.row, cell.column) == before.name_at(cell.row, cell.column)
      }
    }
}

pub spec fn Picture.is_empty_at(self, cell: Cell) -> Bool {
  1 <= cell.row <= @rows.size
    and 1 <= cell.column <= @rows[cell.row - 1].size
    and @name_at(cell.row, cell.column) is none
}

// The name is in every cell of the rectangle, and nowhere else.
pub spec fn Picture.fills(self, name: Str, rect: Rect) -> Bool {
  every cell: Cell { @holds(cell, name) == rect.has(cell) }
}

// Each area is filled by its name, and no name is left without an area.
pub spec fn Picture.shows(self, areas: Map<Text, Rect>) -> Bool {
  (every name, rect in areas { @fills(name, rect) }) and every cell: Cell {
    if @name_at(cell.row, cell.column) is some(name) { areas.has(name) }
  }
}

// The name runs along the rectangle's top and left sides, and stops at both ends of each.
spec fn Picture.is_outline(self, name: Str, rect: Rect) -> Bool {
  top = rect.rows.start
  left = rect.columns.start
  (every row in top..rect.rows.end { @name_at(row, left) == name })
    and (every column in left..rect.columns.end { @name_at(top, column) == name })
    and @name_at(top - 1, left) != name
    and @name_at(rect.rows.end, left) != name
    and @name_at(top, left - 1) != name
    and @name_at(top, rect.columns.end) != name
}

// The outline begins at the name's first cell in reading order.
spec fn Picture.is_first_outline(self, name: Str, rect: Rect) -> Bool {
  @is_outline(name, rect)
    and @is_absent_before(name, Cell { row: rect.rows.start, column: rect.columns.start })
}

spec fn Picture.is_absent_before(self, name: Str, corner: Cell) -> Bool {
  every cell: Cell {
    if cell.is_before(corner) { not @holds(cell, name) }
  }
}

pub spec fn Picture.has_flaw(self, flaw: Flaw) -> Bool {
  @is_first_outline(flaw.name, flaw.outline) and match flaw.kind {
    :hole => flaw.outline.has(flaw.cell) and not @holds(flaw.cell, flaw.name)
    :stray => not flaw.outline.has(flaw.cell) and @holds(flaw.cell, flaw.name)
  }
}

pub spec fn Picture.is_flawless_before(self, cell: Cell) -> Bool {
  every flaw: Flaw {
    if @has_flaw(flaw) { not flaw.cell.is_before(cell) }
  }
}

// The other claims see a picture only through `name_at`, so this says that it reads the right cell.
pub proof fn name_at_reads_its_cell(picture: Picture, y: Size, x: Size) {
  require y < picture.rows.size, x < picture.rows[y].size

  claim picture.name_at(y + 1, x + 1) == picture.rows[y][x]
}

// A good drawing is never refused: a name with a flaw fills no rectangle at all.
pub proof fn a_flaw_is_real(picture: Picture, flaw: Flaw, rect: Rect) {
  require picture.has_flaw(flaw)

  claim not picture.fills(flaw.name, rect)

  if picture.fills(flaw.name, rect) { only_rectangle(picture, flaw.name, flaw.outline, rect) }
}
