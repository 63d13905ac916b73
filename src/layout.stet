// A whole drawing, with the drawings inside its areas, and the calls that can be made on it.
import ./changing {
  ChangeError, grid_with_name, is_changed_from, keeps_drawings_of, refuses, with_drawing,
}
import ./drawing { draw_grid, sizes_read_back }
import ./grid { Grid }
import ./lengths
import ./meaning { spells }
import ./measuring { MeasureError, Measurement, checked, measure_layout }
import ./paths { NoDrawing, is_path, split_path }
import ./placement { PlacementError }
import ./proofs/round_trip {
  has_no_counts, is_written_in, section_is_added, table_in, text_is_complete,
}
import ./proofs/spacing { word_table }
import ./settings { Settings }
import ./words { Words }

// `grid` is the outermost drawing. `nested` has all of the others, in the order they were written,
// each under its area's path, such as "main" or "main.chart". Being flat, it can hold any depth.
pub type Layout { pub readonly grid: Grid, pub readonly nested: Map<Text, Grid> }
  // Each nested drawing is in an area of its parent, under a path that a heading can hold.
  claim every path, _ in @nested { has_area(@grid, @nested, path) and is_path(path) }

pub Layout is Equal

internal fn layout_of(take grid: Grid, take nested: Map<Text, Grid>) -> Layout {
  proved require every path, _ in nested { has_area(grid, nested, path) and is_path(path) }

  Layout { grid, nested }
}

// Returns the drawing inside the area at this path, or none if there isn't one.
pub fn Layout.inside(self, path: Str) -> read Grid? { @nested.get(path) }

// Draws the layout as text that parses to an equal layout. Repeats are written out in full.
pub fn Layout.draw(self) -> Text {
  claim terminates
  claim never panics
  claim if @sizes_read_back() { @is_drawn_as(result) }

  var text = @grid.draw()
  spec var paths: [Text] = []
  for path, grid in @nested {
    invariant every each, _ in @nested { paths.has(each) != _rest.has(each) }

    // The text so far has the outermost grid, and a section for each path that's done.
    invariant if @sizes_read_back() {
      is_written_in(self, word_table(text), paths) and not text.has('#')
    }

    inner = draw_grid(grid, "  ")
    proof if @sizes_read_back() { section_is_added(self, paths, text, path, inner) }
    text.add("\n{path}:\n{inner}")
    spec paths = paths + [path]
  }

  proof if @sizes_read_back() { text_is_complete(self, text, paths) }
  text
}

// Measures the layout into boxes of whole pixels. Each argument has to be from 0 to 1,000,000.
pub fn Layout.measure(
  self,
  width: Int,
  height: Int,
  column_gap: Int = 0,
  row_gap: Int = 0,
  font_size: Int = 16,
  pixels_per_inch: Int = 96,
) -> Measurement fails MeasureError {
  claim terminates
  claim never panics except [lengths.decimal_of]

  // Each drawing's tracks divide its box. See `Measurement.measures`.
  claim if succeeds {
    result.measures(self, Settings {
      width,
      height,
      column_gap,
      row_gap,
      font_size,
      pixels_per_inch,
    })
  }

  claim if succeeds { result.is_tiled(width, height) }

  // It's refused for a setting just if one is out of range.
  spec given = [width, height, column_gap, row_gap, font_size, pixels_per_inch]

  claim (fails :out_of_range(_, _)) == given.any(value => not 0 <= value <= 1_000_000)

  settings = Settings {
    width: checked(:width, width),
    height: checked(:height, height),
    column_gap: checked(:column_gap, column_gap),
    row_gap: checked(:row_gap, row_gap),
    font_size: checked(:font_size, font_size),
    pixels_per_inch: checked(:pixels_per_inch, pixels_per_inch),
  }

  measure_layout(self, settings)
}

// Returns a new layout in which the placement's cells, on the outermost drawing, have this name. A
// "." empties them. An area that's left with no cells is gone, and so are the drawings inside it.
pub fn Layout.with_name(self, name: Str, placement: Str) -> Layout
    fails PlacementError | ChangeError {
  claim terminates
  claim never panics

  // The cells have the name. The drawing's other cells and its sizes stay as they were.
  claim if succeeds {
    @grid.place(placement) returns cells and is_changed_from(result.grid, @grid, name, cells)
  }

  claim if succeeds { keeps_drawings_of(result, self, none) }

  // It's refused only for a bad placement, a bad name, or a name that would fill no rectangle.
  claim (fails PlacementError(_)) == not (@grid.place(placement) returns _)
  claim if fails ChangeError(error) {
    @grid.place(placement) returns cells and refuses(@grid, name, cells, error)
  }

  with_drawing(self, none, grid_with_name(@grid, name, placement))
}

// The same, on the drawing inside the area at this path.
pub fn Layout.with_name_inside(self, path: Str, name: Str, placement: Str) -> Layout
    fails NoDrawing | PlacementError | ChangeError {
  claim terminates
  claim never panics
  claim if succeeds {
    @nested.get(path) is some(inner)
      and inner.place(placement) returns cells
      and result.nested.get(path) is some(after)
      and is_changed_from(after, inner, name, cells)
  }

  claim if succeeds {
    identical(result.grid, @grid) and keeps_drawings_of(result, self, path)
  }

  claim (fails NoDrawing(_)) == not @nested.has(path)
  claim (fails PlacementError(_))
    == (@nested.get(path) is some(inner) and not (inner.place(placement) returns _))
  claim if fails ChangeError(error) {
    @nested.get(path) is some(inner)
      and inner.place(placement) returns cells
      and refuses(inner, name, cells, error)
  }

  before = @nested.get(path) else fail NoDrawing { path }
  with_drawing(self, path, grid_with_name(before, name, placement))
}

// Whether a path leads to an area of these drawings.
pub fn has_area(outermost: Grid, nested: Map<Text, Grid>, path: Str) -> Bool {
  claim if not path.has('.') { result == outermost.areas.has(path) }
  claim every parent, grid in nested {
    every name: Text {
      if path.bytes == parent.bytes + ['.'] + name.bytes and not name.has('.') {
        result == grid.areas.has(name)
      }
    }
  }

  claim if result and path.has('.') {
    any parent, grid in nested {
      any name, _ in grid.areas { path.bytes == parent.bytes + ['.'] + name.bytes }
    }
  }

  (drawing, name) = split_path(path)
  parent = drawing else return outermost.areas.has(name)
  nested.get(parent) is some(grid) and grid.areas.has(name)
}

// The claims on the round trip are written in these terms.

pub spec fn Layout.sizes_read_back(self) -> Bool {
  sizes_read_back(@grid) and every _, grid in @nested { sizes_read_back(grid) }
}

// Any words that the text splits into spell the layout, and have no counts. It has no comments.
pub spec fn Layout.is_drawn_as(self, text: [u8]) -> Bool {
  opaque

  not text.starts_with("\u{feff}") and not text.has('#') and every lines: List<Words> {
    if table_in(lines) == word_table(text) { spells(lines, self) and has_no_counts(lines) }
  }
}

// The layout that has just this grid.
pub spec fn holding(grid: Grid) -> Layout { Layout { grid, nested: Map() } }
