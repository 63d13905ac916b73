// A grid's tracks, areas and named lines.

import ./drawing { draw_grid }
import ./geometry { Axis, Cell, Rect, is_in_reading_order }
import ./names { is_area_name }
import ./placement { PlacementError, read_placement }
import ./resolving { lands_on, resolve }
import ./shapes { Flaw, Picture, find_areas }
import ./sizes { TrackSize }

// The sizes are listed from the top and from the left. Areas and empty cells are in reading order.
pub type Grid {
  pub readonly row_sizes: List<TrackSize>,
  pub readonly column_sizes: List<TrackSize>,
  pub readonly areas: Map<Text, Rect>,
  pub readonly empty_cells: List<Cell>,
} where row_sizes.size >= 1 and column_sizes.size >= 1
  // Areas and empty cells cover the grid exactly once. No area reaches outside it, no two areas
  // share a cell, and each cell that's left over is listed as empty, just once.
  claim every _, rect in @areas { is_within(rect, @row_sizes.size, @column_sizes.size) }
  claim are_apart(@areas)
  claim are_left_over(@empty_cells, @areas, @row_sizes.size, @column_sizes.size)
  claim is_in_reading_order(@empty_cells)
  // It has only names and sizes that a drawing can hold.
  claim every name, _ in @areas { is_area_name(name) }
  claim every size in @row_sizes { size.can_be_written() }
  claim every size in @column_sizes { size.can_be_written() }

pub Grid is Equal

pub spec fn is_within(rect: Rect, rows: Int, columns: Int) -> Bool {
  rect.rows.last() <= rows and rect.columns.last() <= columns
}

pub spec fn has_area_names(cells: [Str?]) -> Bool {
  every cell in cells {
    if cell is some(name) { is_area_name(name) }
  }
}

pub spec fn are_apart(areas: Map<Text, Rect>) -> Bool {
  every name, rect in areas {
    every other_name, other in areas {
      name == other_name or every cell: Cell { not (rect.has(cell) and other.has(cell)) }
    }
  }
}

spec fn are_left_over(cells: [Cell], areas: Map<Text, Rect>, rows: Int, columns: Int) -> Bool {
  every cell: Cell {
    cells.has(cell)
      == (1 <= cell.row <= rows
        and 1 <= cell.column <= columns
        and every _, rect in areas { not rect.has(cell) })
  }
}

internal fn grid_of(
  picture: Picture,
  take row_sizes: List<TrackSize>,
  take column_sizes: List<TrackSize>,
) -> Grid fails Flaw {
  proved require row_sizes.size >= 1 and column_sizes.size >= 1
  proved require picture.has_size(row_sizes.size, column_sizes.size)
  proved require every row in picture.rows { has_area_names(row) }
  proved require every size in row_sizes { size.can_be_written() }
  proved require every size in column_sizes { size.can_be_written() }

  claim if succeeds { picture.shows(result.areas) }
  claim if succeeds { identical(result.row_sizes, old row_sizes) }
  claim if succeeds { identical(result.column_sizes, old column_sizes) }
  claim if fails flaw { picture.has_flaw(flaw) }

  areas = find_areas(picture)
  prove every name, rect in areas {
    is_within(rect, row_sizes.size, column_sizes.size) and is_area_name(name)
  } by {
    prove picture.holds(Cell { row: rect.rows.last(), column: rect.columns.last() }, name)
  }

  Grid { row_sizes, column_sizes, areas, empty_cells: picture.empty_cells() }
}

// Returns a grid with the same tracks, and other areas. The caller proves that they fit.
internal fn Grid.with_areas(
  self,
  take areas: Map<Text, Rect>,
  take empty_cells: List<Cell>,
) -> Grid {
  proved require are_apart(areas) and every name, rect in areas {
    is_within(rect, @row_sizes.size, @column_sizes.size) and is_area_name(name)
  }

  proved require are_left_over(empty_cells, areas, @row_sizes.size, @column_sizes.size)
  proved require is_in_reading_order(empty_cells)

  Grid { row_sizes: @row_sizes, column_sizes: @column_sizes, areas, empty_cells }
}

// Returns how many rows or columns the grid has.
pub fn Grid.count(self, axis: Axis) -> Size {
  claim result == if axis == :row { @row_sizes.size } else { @column_sizes.size }

  match axis {
    :row => @row_sizes.size
    :column => @column_sizes.size
  }
}

// Returns the name of the area that has this cell, or none if the cell is empty or outside the
// grid. It may look at every area.
pub fn Grid.name_at(self, cell: Cell) -> Str? {
  claim every name, rect in @areas { rect.has(cell) == (result == name) }
  claim if result is some(name) { @areas.has(name) }

  for name, rect in @areas {
    if rect.has(cell) { return name }
  }

  none
}

// Returns the number of the line with this name, such as "side-start" or "side-end". Each area
// gives those two names to its top and bottom among the row lines, and to its left and right among
// the column lines.
pub fn Grid.line(self, axis: Axis, name: Str) -> Int? {
  claim every area, rect in @areas {
    if name.bytes == area.bytes + "-start".bytes { result == rect.along(axis).start }
  }

  claim every area, rect in @areas {
    if name.bytes == area.bytes + "-end".bytes { result == rect.along(axis).end }
  }

  claim if result is not none {
    any area, _ in @areas {
      name.bytes == area.bytes + "-start".bytes or name.bytes == area.bytes + "-end".bytes
    }
  }

  span = (try @areas.get(try area_of_line(name))).along(axis)
  if name.ends_with("-start") { span.start } else { span.end }
}

// Returns every line's names, so that line 1's are at index 0. On a line, the areas that end there
// come before those that start.
pub fn Grid.line_names(self, axis: Axis) -> List<List<Text>> {
  // A name is listed on a line just if `line` gives that line for it.
  claim result.size == @count(axis) + 1
  claim every at, names in result {
    every name in names { @line(axis, name) == at + 1 }
  }

  claim every name: Text {
    if @line(axis, name) is some(number) {
      result.get(number - 1) is some(names) and names.has(name)
    }
  }

  var lines = List.filled(@count(axis) + 1, List<Text>())
  for name, rect in @areas {
    invariant lines.size == @count(axis) + 1
    invariant every done, area in @areas {
      _rest.has(done) or is_listed(lines, area.along(axis).end, done, "-end")
    }

    lines[rect.along(axis).end - 1].push("{name}-end")
  }

  for name, rect in @areas {
    invariant lines.size == @count(axis) + 1
    invariant every done, area in @areas { is_listed(lines, area.along(axis).end, done, "-end") }
    invariant every done, area in @areas {
      _rest.has(done) or is_listed(lines, area.along(axis).start, done, "-start")
    }

    lines[rect.along(axis).start - 1].push("{name}-start")
  }

  lines
}

spec fn is_listed(lines: [List<Text>], line: Int, area: Str, ending: Str) -> Bool {
  1 <= line <= lines.size
    and any name in lines[line - 1] { name.bytes == area.bytes + ending.bytes }
}

// Resolves a placement, such as "main", "from side-end span 2" or "row 1, columns from 2 to -1".
// README.md lists the forms.
pub fn Grid.place(self, placement: Str) -> Rect fails PlacementError {
  claim terminates
  claim never panics

  // It's never outside the grid. Once its words are read, it's accepted just if it fits, and lands
  // where it asks on both axes.
  claim if succeeds { lands_on(self, read_placement(placement), result) }
  claim every rect: Rect {
    if read_placement(placement) returns asked and lands_on(self, asked, rect) {
      succeeds and result == rect
    }
  }

  resolve(self, read_placement(placement))
}

// Draws the grid as text that parses to an equal grid.
pub fn Grid.draw(self) -> Text { draw_grid(self, "") }

// Writes each area's name in its cells.
internal fn Grid.picture(self) -> Picture {
  claim result.has_size(@row_sizes.size, @column_sizes.size)
  claim result.shows(@areas)

  var picture = Picture.blank(@row_sizes.size, @column_sizes.size)
  for name, rect in @areas {
    invariant every done, area in @areas {
      if not _rest.has(done) { picture.fills(done, area) }
    }

    invariant every cell: Cell {
      if picture.name_at(cell.row, cell.column) is some(held) {
        @areas.has(held) and not _rest.has(held)
      }
    }

    picture.fill(rect, name)
  }

  picture
}

// Only one ending comes off, so "front-end-start" is a line of the area "front-end".
internal fn area_of_line(name: Str) -> Str? {
  name.strip_suffix("-start") else name.strip_suffix("-end")
}
