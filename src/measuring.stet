// A layout's boxes, in pixels.
part proofs/measuring

import ./geometry { Axis, Cell, Rect }
import ./grid { Grid, is_within }
import ./layout { Layout }
import ./paths { NoDrawing, depth, parent_of, path_in, split_path }
import ./placement { PlacementError }
import ./settings { Pixels, Setting, Settings, largest_setting }
import ./tracks { Extent, are_in_line, divides, measure_tracks }
import ./words { quoted }

// `x` and `y` are from the top left of the outermost drawing.
pub data PixelBox { x: Int, y: Int, width: Int, height: Int }

PixelBox is Shown {
  fn text(self) -> Text { "({@x}, {@y}, {@width}, {@height})" }
}

// `path` is none for the outermost drawing, and `needs` is none if it's too large to count.
pub data Shortage { path: Text?, axis: Axis, has: Int, needs: Int? }

pub type MeasureError = out_of_range(Setting, Int) | too_small(Shortage)

MeasureError is Shown {
  fn text(self) -> Text {
    match self {
      :out_of_range(setting, value) =>
        "{setting.label} has to be from 0 to {largest_setting.with_commas()}, but is {value}"
      :too_small(Shortage { path, axis, has, needs }) => {
        drawing = if path is some(name) { quoted(name) } else { "the outermost drawing" }
        length = if needs is some(pixels) { "{pixels}px" } else { "a length too large to count" }
        "the {axis.name}s of {drawing} need {length}, and have {has}px"
      }
    }
  }
}

pub fn checked(setting: Setting, value: Int) -> Pixels fails MeasureError {
  Pixels.of(value) else fail :out_of_range(setting, value)
}

// One drawing, measured in the box that holds it.
type Frame { grid: Grid, box: PixelBox, columns: List<Extent>, rows: List<Extent> }
  claim is_in_range(@box)
  claim @columns.size == @grid.column_sizes.size and are_in_order(@columns, @box.width)
  claim @rows.size == @grid.row_sizes.size and are_in_order(@rows, @box.height)

fn frame_of(grid: Grid, path: Str?, box: PixelBox, settings: Settings) -> Frame fails MeasureError {
  proved require is_in_range(box)

  claim if succeeds { result.measures(grid, box, settings) }
  claim if fails error { error is :too_small(_) }

  columns = measure_tracks(grid.column_sizes, box.width, settings.column_gap, settings) catch e {
    fail :too_small(Shortage { path, axis: :column, has: box.width, needs: e.needs })
  }

  rows = measure_tracks(grid.row_sizes, box.height, settings.row_gap, settings) catch e {
    fail :too_small(Shortage { path, axis: :row, has: box.height, needs: e.needs })
  }

  Frame { grid, box, columns, rows }
}

fn Frame.box_of(self, rect: Rect) -> PixelBox {
  proved require is_within(rect, @rows.size, @columns.size)

  claim @box.holds(result) and @spans(rect, result)

  left = @columns[rect.columns.start - 1].start
  top = @rows[rect.rows.start - 1].start
  PixelBox {
    x: @box.x + left,
    y: @box.y + top,
    width: @columns[rect.columns.last() - 1].end - left,
    height: @rows[rect.rows.last() - 1].end - top,
  }
}

fn Frame.area_box(self, name: Str) -> PixelBox? {
  claim (result is not none) == @grid.areas.has(name)
  claim if result is some(box) { @spans(@grid.areas[name], box) and @box.holds(box) }

  @box_of(try @grid.areas.get(name))
}

fn Frame.place(self, placement: Str) -> PixelBox fails PlacementError {
  @box_of(@grid.place(placement))
}

// `nested` has each drawing under its area's path, after the drawing that holds it. An area's own
// path isn't stored, since deep in a layout it would repeat a long one for every area.
pub type Measurement { outermost: Frame, nested: Map<Text, Frame> }

pub fn measure_layout(layout: Layout, settings: Settings) -> Measurement fails MeasureError {
  claim if succeeds { result.measures(layout, settings) }
  claim if succeeds { result.is_tiled(settings.width, settings.height) }
  claim if fails error { error is :too_small(_) }

  whole = PixelBox { x: 0, y: 0, width: settings.width, height: settings.height }
  outermost = frame_of(layout.grid, none, whole, settings)
  var measured = Measurement { outermost, nested: Map() }
  paths = paths_by_depth(layout)
  for at, path in paths {
    invariant measured.outermost.measures(layout.grid, whole, settings)
    invariant every done in 0..at { measured.nested.has(paths[done]) }
    invariant every done, _ in measured.nested { paths[..at].has(done) }
    invariant measured.has_frames_of(layout, settings)

    proof parent_is_earlier(layout, paths, at)
    box = measured.box(path) else panic("the drawing that holds an area is measured first")
    measured.nested[path] = frame_of(layout.nested[path], path, box, settings)
  }

  proof frames_tile(measured, layout, settings)
  measured
}

// Paths of the same depth stay in the order that they were written.
fn paths_by_depth(layout: Layout) -> List<Text> {
  claim is_by_depth(result, layout)

  var paths = layout.nested.keys()
  paths.sort_by_int(path => depth(path))
  paths
}

// Returns the box of the area at this path, such as "main.chart", or none if there's no such area.
pub fn Measurement.box(self, path: Str) -> PixelBox? {
  claim terminates
  claim never panics

  (drawing, name) = split_path(path)
  parent = drawing else return @outermost.area_box(name)
  (try @nested.get(parent)).area_box(name)
}

// Returns every area's box by its path. The least deeply nested come first, then the drawings are
// in the order that they were written, and each one's areas are in reading order.
pub fn Measurement.boxes(self) -> Map<Text, PixelBox> {
  var boxes = Map<Text, PixelBox>()
  for name, rect in @outermost.grid.areas { boxes[name] = @outermost.box_of(rect) }
  for path, frame in @nested {
    for name, rect in frame.grid.areas { boxes[path_in(path, name)] = frame.box_of(rect) }
  }

  boxes
}

// Returns the box of a placement on the outermost drawing.
pub fn Measurement.place(self, placement: Str) -> PixelBox fails PlacementError {
  claim terminates
  claim never panics
  claim succeeds == (@outermost.grid.place(placement) returns _)
  claim if succeeds { @outermost.places(placement, result) }

  @outermost.place(placement)
}

// Returns the box of a placement on the drawing inside the area at this path.
pub fn Measurement.place_inside(self, path: Str, placement: Str) -> PixelBox
    fails NoDrawing | PlacementError {
  claim terminates
  claim never panics
  claim succeeds == (@nested.get(path) is some(inner) and inner.grid.place(placement) returns _)
  claim if succeeds {
    @nested.get(path) is some(inner) and inner.places(placement, result)
  }

  frame = @nested.get(path) else fail NoDrawing { path }
  frame.place(placement)
}

// The claims are written in these terms.

// The outermost drawing divides the whole size, and each of the others divides its area's box.
internal spec fn Measurement.measures(self, layout: Layout, settings: Settings) -> Bool {
  whole = PixelBox { x: 0, y: 0, width: settings.width, height: settings.height }
  @outermost.measures(layout.grid, whole, settings)
    and (every path, _ in layout.nested { @nested.has(path) })
    and @has_frames_of(layout, settings)
}

spec fn Measurement.has_frames_of(self, layout: Layout, settings: Settings) -> Bool {
  every path, frame in @nested {
    layout.nested.get(path) is some(grid)
      and @box(path) is some(box)
      and frame.measures(grid, box, settings)
  }
}

spec fn Frame.measures(self, grid: Grid, box: PixelBox, settings: Settings) -> Bool {
  identical(@grid, grid)
    and @box == box
    and divides(@columns, grid.column_sizes, box.width, settings.column_gap, settings)
    and divides(@rows, grid.row_sizes, box.height, settings.row_gap, settings)
}

spec fn Frame.places(self, placement: Str, box: PixelBox) -> Bool {
  @grid.place(placement) returns rect and @spans(rect, box) and @box.holds(box)
}

// The box runs from the start of the rectangle's first tracks to the end of its last.
spec fn Frame.spans(self, rect: Rect, box: PixelBox) -> Bool {
  is_within(rect, @rows.size, @columns.size)
    and box.x == @box.x + @columns[rect.columns.start - 1].start
    and box.y == @box.y + @rows[rect.rows.start - 1].start
    and box.x + box.width == @box.x + @columns[rect.columns.end - 2].end
    and box.y + box.height == @box.y + @rows[rect.rows.end - 2].end
}

// No area's box leaves the box that holds it, and no two areas of one drawing overlap.
internal spec fn Measurement.is_tiled(self, width: Int, height: Int) -> Bool {
  (every path: Text {
    if @box(path) is some(box) {
      @holder_of(path, width, height) is some(outer) and outer.holds(box)
    }
  })
    and every one: Text {
      every other: Text {
        if one != other
            and parent_of(one) == parent_of(other)
            and @box(one) is some(a)
            and @box(other) is some(b) {
          a.is_apart_from(b)
        }
      }
    }
}

spec fn Measurement.holder_of(self, path: Str, width: Int, height: Int) -> PixelBox? {
  if parent_of(path) is some(parent) {
    @box(parent)
  } else {
    PixelBox { x: 0, y: 0, width, height }
  }
}

spec fn PixelBox.is_apart_from(self, other: PixelBox) -> Bool {
  @x + @width <= other.x
    or other.x + other.width <= @x
    or @y + @height <= other.y
    or other.y + other.height <= @y
}

spec fn PixelBox.holds(self, inner: PixelBox) -> Bool {
  @x <= inner.x <= inner.x + inner.width <= @x + @width
    and @y <= inner.y <= inner.y + inner.height <= @y + @height
}
