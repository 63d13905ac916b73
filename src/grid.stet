// A grid's tracks, areas and named lines.
import ./drawing { draw_grid }
import ./geometry { Axis, Cell, Rect }
import ./placement { PlacementError, read_placement }
import ./resolving { resolve }
import ./shapes { Flaw, Picture, find_areas }
import ./sizes { TrackSize }

// The sizes are listed from the top and from the left. Areas and empty cells are in reading order.
pub type Grid {
  pub readonly row_sizes: List<TrackSize>,
  pub readonly column_sizes: List<TrackSize>,
  pub readonly areas: Map<Text, Rect>,
  pub readonly empty_cells: List<Cell>,
} where row_sizes.size >= 1 and column_sizes.size >= 1

pub Grid is Equal

internal fn grid_of(
  picture: Picture,
  take row_sizes: List<TrackSize>,
  take column_sizes: List<TrackSize>,
) -> Grid fails Flaw {
  require row_sizes.size >= 1 and column_sizes.size >= 1
  require picture.rows.size == row_sizes.size
  require every row in picture.rows { row.size == column_sizes.size }

  areas = find_areas(picture)
  Grid { row_sizes, column_sizes, areas, empty_cells: picture.empty_cells() }
}

// Returns how many rows or columns the grid has.
pub fn Grid.count(self, axis: Axis) -> Size {
  match axis {
    :row => @row_sizes.size
    :column => @column_sizes.size
  }
}

// Returns the name of the area that has this cell, or none if the cell is empty or outside the
// grid. It may look at every area.
pub fn Grid.name_at(self, cell: Cell) -> Str? {
  for name, rect in @areas {
    if rect.has(cell) { return name }
  }

  none
}

// Returns the number of the line with this name, such as "side-start" or "side-end". Each area
// gives those two names to its top and bottom among the row lines, and to its left and right among
// the column lines.
pub fn Grid.line(self, axis: Axis, name: Str) -> Int? {
  span = (try @areas.get(try area_of_line(name))).along(axis)
  if name.ends_with("-start") { span.start } else { span.end }
}

// Returns every line's names, so that line 1's are at index 0. On a line, the areas that end there
// come before those that start.
pub fn Grid.line_names(self, axis: Axis) -> List<List<Text>> {
  var lines = List.filled(@count(axis) + 1, List<Text>())
  for name, rect in @areas { lines[rect.along(axis).end - 1].push("{name}-end") }
  for name, rect in @areas { lines[rect.along(axis).start - 1].push("{name}-start") }
  lines
}

// Resolves a placement, such as "main", "from side-end span 2" or "row 1, columns from 2 to -1".
// README.md lists the forms.
pub fn Grid.place(self, placement: Str) -> Rect fails PlacementError {
  resolve(self, read_placement(placement))
}

// Draws the grid as text that parses to an equal grid.
pub fn Grid.draw(self) -> Text { draw_grid(self, "") }

// Writes each area's name in its cells.
internal fn Grid.picture(self) -> Picture {
  var picture = Picture.blank(@row_sizes.size, @column_sizes.size)
  for name, rect in @areas { picture.fill(rect, name) }
  picture
}

// Only one ending comes off, so "front-end-start" is a line of the area "front-end".
internal fn area_of_line(name: Str) -> Str? {
  name.strip_suffix("-start") else name.strip_suffix("-end")
}
