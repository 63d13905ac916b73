// A layout's boxes, in pixels.
import ./geometry { Axis, Rect }
import ./grid { Grid }
import ./layout { Layout }
import ./placement { PlacementError }
import ./settings { Pixels, Setting, Settings, largest_setting }
import ./tracks { Extent, measure_tracks }
import ./words { quoted }

// `x` and `y` are from the top left of the outermost drawing.
pub data PixelBox { x: Int, y: Int, width: Int, height: Int }

PixelBox is Shown {
  fn text(self) -> Text { "({@x}, {@y}, {@width}, {@height})" }
}

// `path` is none for the outermost drawing, and `needs` is none if it's too large to count.
pub data Shortage { path: Text?, axis: Axis, has: Int, needs: Int? }

pub type MeasureError = out_of_range(Setting, Int) | too_small(Shortage)

MeasureError is Shown {
  fn text(self) -> Text {
    match self {
      :out_of_range(setting, value) =>
        "{setting.label} has to be from 0 to {largest_setting.with_commas()}, but is {value}"
      :too_small(Shortage { path, axis, has, needs }) => {
        drawing = if path is some(name) { quoted(name) } else { "the outermost drawing" }
        length = if needs is some(pixels) { "{pixels}px" } else { "a length too large to count" }
        "the {axis.name}s of {drawing} need {length}, and have {has}px"
      }
    }
  }
}

pub data NoDrawing { path: Text }

NoDrawing is Shown {
  fn text(self) -> Text { "there's no drawing inside {quoted(@path)}" }
}

pub fn checked(setting: Setting, value: Int) -> Pixels fails MeasureError {
  Pixels.of(value) else fail :out_of_range(setting, value)
}

// One drawing, measured in the box that holds it.
type Frame { grid: Grid, box: PixelBox, columns: List<Extent>, rows: List<Extent> }

fn frame_of(grid: Grid, path: Str?, box: PixelBox, settings: Settings) -> Frame fails MeasureError {
  columns = measure_tracks(grid.column_sizes, box.width, settings.column_gap, settings) catch e {
    fail :too_small(Shortage { path, axis: :column, has: box.width, needs: e.needs })
  }

  rows = measure_tracks(grid.row_sizes, box.height, settings.row_gap, settings) catch e {
    fail :too_small(Shortage { path, axis: :row, has: box.height, needs: e.needs })
  }

  Frame { grid, box, columns, rows }
}

fn Frame.box_of(self, rect: Rect) -> PixelBox {
  left = @columns[rect.columns.start - 1].start
  top = @rows[rect.rows.start - 1].start
  PixelBox {
    x: @box.x + left,
    y: @box.y + top,
    width: @columns[rect.columns.last() - 1].end - left,
    height: @rows[rect.rows.last() - 1].end - top,
  }
}

fn Frame.area_box(self, name: Str) -> PixelBox? { @box_of(try @grid.areas.get(name)) }

fn Frame.place(self, placement: Str) -> PixelBox fails PlacementError {
  @box_of(@grid.place(placement))
}

// `nested` has each drawing under its area's path, after the drawing that holds it. An area's own
// path isn't stored, since deep in a layout it would repeat a long one for every area.
pub type Measurement { outermost: Frame, nested: Map<Text, Frame> }

pub fn measure_layout(layout: Layout, settings: Settings) -> Measurement fails MeasureError {
  whole = PixelBox { x: 0, y: 0, width: settings.width, height: settings.height }
  outermost = frame_of(layout.grid, none, whole, settings)
  var measured = Measurement { outermost, nested: Map() }
  for path in paths_by_depth(layout) {
    box = measured.box(path) else panic("the drawing that holds an area is measured first")
    measured.nested[path] = frame_of(layout.nested[path], path, box, settings)
  }

  measured
}

// Paths of the same depth stay in the order that they were written.
fn paths_by_depth(layout: Layout) -> List<Text> {
  var paths = layout.nested.keys()
  paths.sort_by_int(path => path.count("."))
  paths
}

// Returns the box of the area at this path, such as "main.chart", or none if there's no such area.
pub fn Measurement.box(self, path: Str) -> PixelBox? {
  (parent, last) = path.cut_last('.')
  name = last else return @outermost.area_box(path)
  (try @nested.get(parent)).area_box(name)
}

// Returns every area's box by its path. The least deeply nested come first, then the drawings are
// in the order that they were written, and each one's areas are in reading order.
pub fn Measurement.boxes(self) -> Map<Text, PixelBox> {
  var boxes = Map<Text, PixelBox>()
  for name, rect in @outermost.grid.areas { boxes[name] = @outermost.box_of(rect) }
  for path, frame in @nested {
    for name, rect in frame.grid.areas { boxes["{path}.{name}"] = frame.box_of(rect) }
  }

  boxes
}

// Returns the box of a placement on the outermost drawing.
pub fn Measurement.place(self, placement: Str) -> PixelBox fails PlacementError {
  @outermost.place(placement)
}

// Returns the box of a placement on the drawing inside the area at this path.
pub fn Measurement.place_inside(self, path: Str, placement: Str) -> PixelBox
    fails NoDrawing | PlacementError {
  frame = @nested.get(path) else fail NoDrawing { path }
  frame.place(placement)
}
