// Writes a name into some of a drawing's cells, for `Layout.with_name` and `with_name_inside`.
//
// `grid_with_name` changes that one drawing, and asks reshaping.stet what becomes of each area.
// `with_drawing` then puts it back in its layout.
part proofs/changing

import ./geometry { Cell, Rect, is_in_reading_order }
import ./grid { Grid, are_apart, is_within }
import ./layout { Layout, has_area, layout_of }
import ./names { is_area_name, is_dots, is_name }
import ./paths { area_on_the_way, parent_of, split_path }
import ./placement { PlacementError }
import ./reshaping { Hole, grown, shrunk }
import ./sizes { is_unsupported_size }
import ./words { quoted }

pub type ChangeError = bad_name(Text) | not_a_rectangle(Hole)

ChangeError is Shown {
  fn text(self) -> Text {
    match self {
      :bad_name("auto") => "'auto' is a size, and can't be a name"
      :bad_name(word) if is_unsupported_size(word) =>
        "{quoted(word)} is a size in CSS, and can't be a name"
      :bad_name(word) => "{quoted(word)} isn't a name, such as side, or a dot"
      :not_a_rectangle(Hole { name, cell, outline }) =>
        "{quoted(name)} wouldn't be one rectangle: it would span {outline}, but not have {cell}"
    }
  }
}

// Returns a grid in which the placement's cells have this name, or are empty if it's dots.
pub fn grid_with_name(grid: Grid, name: Str, placement: Str) -> Grid
    fails PlacementError | ChangeError {
  claim if succeeds {
    grid.place(placement) returns rect and is_changed_from(result, grid, name, rect)
  }

  claim if fails ChangeError(error) {
    grid.place(placement) returns rect and refuses(grid, name, rect, error)
  }

  claim (fails PlacementError(_)) == not (grid.place(placement) returns _)

  cells = grid.place(placement)
  written = read_name(name)
  areas = areas_after(grid, written, cells) catch hole { fail ChangeError.not_a_rectangle(hole) }
  sorted = in_reading_order(areas)
  proof areas_are_sound(grid, written, cells, sorted)
  grid.with_areas(sorted, empty_cells_after(grid, written, cells))
}

// Returns none for dots.
fn read_name(word: Str) -> Str? fails ChangeError {
  if is_dots(word) { return none }
  if not is_name(word) { fail :bad_name(word) }
  word
}

fn areas_after(grid: Grid, written: Str?, cells: Rect) -> Map<Text, Rect> fails Hole {
  claim if succeeds {
    every name: Text { is_area_after(grid, written, cells, name, result.get(name)) }
  }

  claim if fails hole { is_hole_after(grid, written, cells, hole) }

  var areas = Map<Text, Rect>()
  if written is some(name) { areas[name] = cells }
  for name, area in grid.areas {
    invariant every each: Text {
      if _rest.has(each) {
        each == written or not areas.has(each)
      } else {
        is_area_after(grid, written, cells, each, areas.get(each))
      }
    }

    if name == written {
      areas[name] = grown(name, area, cells)
    } else if shrunk(name, area, cells) is some(rest) {
      areas[name] = rest
    }
  }

  areas
}

fn in_reading_order(take areas: Map<Text, Rect>) -> Map<Text, Rect> {
  claim every name: Text { result.get(name) == (old areas).get(name) }

  var pairs = areas.into_list()
  pairs.sort_by(((_, rect)) => (rect.rows.start, rect.columns.start))
  Map.of_pairs(pairs)
}

fn empty_cells_after(grid: Grid, written: Str?, cells: Rect) -> List<Cell> {
  claim every cell: Cell {
    result.has(cell) == if cells.has(cell) { written is none } else { grid.empty_cells.has(cell) }
  }

  claim is_in_reading_order(result)

  var empty = grid.empty_cells.filter(cell => not cells.has(cell))
  if written is none {
    empty.append(cells.cells())
    empty.sort_by(cell => (cell.row, cell.column))
  }

  empty
}

// Returns a layout in which one drawing is replaced by `changed`. The drawings inside each area
// that it no longer has are dropped.
pub fn with_drawing(before: Layout, drawing: Str?, take changed: Grid) -> Layout {
  proved require if drawing is some(path) { before.nested.has(path) }

  claim keeps_drawings_of(result, before, drawing)
  claim if drawing is some(path) {
    identical(result.grid, before.grid) and identical(result.nested.get(path), old changed)
  } else {
    identical(result.grid, old changed)
  }

  var nested = before.nested.filter((path, _) => not is_lost(path, drawing, changed))
  outermost = if drawing is some(path) {
    nested[path] = changed
    before.grid
  } else {
    changed
  }

  prove every path, _ in before.nested {
    nested.has(path) == has_area(outermost, nested, path)
  } by {
    lost_by_parent(path, drawing, old changed)
  }

  layout_of(outermost, nested)
}

// Whether a path leads through an area that a drawing no longer has, now that it's `changed`.
fn is_lost(path: Str, drawing: Str?, changed: Grid) -> Bool {
  area_on_the_way(path, drawing) is some(name) and not changed.areas.has(name)
}

// The claims are written in these terms.

// The cells have what was asked for, and all else is as it was.
pub spec fn is_changed_from(grid: Grid, before: Grid, word: Str, cells: Rect) -> Bool {
  identical(grid.row_sizes, before.row_sizes)
    and identical(grid.column_sizes, before.column_sizes)
    and every cell: Cell {
      grid.name_at(cell) == name_after(before, asked_for(word), cells, cell)
    }
}

// The change really can't be made, for the reason that the error gives.
pub spec fn refuses(grid: Grid, word: Str, cells: Rect, error: ChangeError) -> Bool {
  match error {
    :bad_name(name) => name == word and not is_dots(word) and not is_area_name(word)
    :not_a_rectangle(hole) => is_hole_after(grid, asked_for(word), cells, hole)
  }
}

spec fn asked_for(word: Str) -> Str? {
  if is_dots(word) { none } else { word }
}

spec fn name_after(grid: Grid, written: Str?, cells: Rect, cell: Cell) -> Str? {
  if cells.has(cell) { written } else { grid.name_at(cell) }
}

spec fn is_area_after(grid: Grid, written: Str?, cells: Rect, name: Str, area: Rect?) -> Bool {
  every cell: Cell {
    (area is some(rect) and rect.has(cell)) == (name_after(grid, written, cells, cell) == name)
  }
}

// The hole's cell wouldn't have the name, yet every rectangle around the name's cells holds it.
spec fn is_hole_after(grid: Grid, written: Str?, cells: Rect, hole: Hole) -> Bool {
  hole.outline.has(hole.cell)
    and name_after(grid, written, cells, hole.cell) != hole.name
    and every rect: Rect {
      if is_around_after(grid, written, cells, hole.name, rect) { rect.has(hole.cell) }
    }
}

spec fn is_around_after(grid: Grid, written: Str?, cells: Rect, name: Str, rect: Rect) -> Bool {
  every cell: Cell {
    if name_after(grid, written, cells, cell) == name { rect.has(cell) }
  }
}

// Each area that remains keeps its drawing. None is added, and only the one at `changed` differs.
pub spec fn keeps_drawings_of(after: Layout, before: Layout, changed: Str?) -> Bool {
  (every path, _ in before.nested {
    if has_area(after.grid, after.nested, path) { after.nested.has(path) }
  })
    and every path, grid in after.nested {
      before.nested.get(path) is some(was) and (path == changed or identical(grid, was))
    }
}
