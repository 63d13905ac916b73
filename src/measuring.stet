// A layout's boxes, in pixels.
import ./geometry { Axis, Rect }
import ./grid { Grid }
import ./layout { Layout }
import ./placement { PlacementError }
import ./settings { Pixels, Setting, Settings, largest_setting }
import ./tracks { Extent, measure_tracks }
import ./words { quoted }

// `x` and `y` are from the top left of the outermost drawing.
pub data PixelBox { x: Int, y: Int, width: Int, height: Int }

PixelBox is Shown {
  fn text(self) -> Text { "({@x}, {@y}, {@width}, {@height})" }
}

// `path` is none for the outermost drawing, and `needs` is none if it's too large to count.
pub data Shortage { path: Text?, axis: Axis, has: Int, needs: Int? }

pub type MeasureError = out_of_range(Setting, Int) | too_small(Shortage)

MeasureError is Shown {
  fn text(self) -> Text {
    match self {
      :out_of_range(setting, value) =>
        "{setting.label} has to be from 0 to {largest_setting.with_commas()}, but is {value}"
      :too_small(Shortage { path, axis, has, needs }) => {
        drawing = if path is some(name) { quoted(name) } else { "the outermost drawing" }
        length = if needs is some(pixels) { "{pixels}px" } else { "a length too large to count" }
        "the {axis.name}s of {drawing} need {length}, and have {has}px"
      }
    }
  }
}

pub fn checked(setting: Setting, value: Int) -> Pixels fails MeasureError {
  Pixels.of(value) else fail :out_of_range(setting, value)
}

// One drawing, measured in the box that holds it.
type Frame { grid: Grid, box: PixelBox, columns: List<Extent>, rows: List<Extent> }

fn frame_of(grid: Grid, path: Str?, box: PixelBox, settings: Settings) -> Frame fails MeasureError {
  columns = measure_tracks(grid.column_sizes, box.width, settings.column_gap, settings) catch e {
    fail :too_small(Shortage { path, axis: :column, has: box.width, needs: e.needs })
  }

  rows = measure_tracks(grid.row_sizes, box.height, settings.row_gap, settings) catch e {
    fail :too_small(Shortage { path, axis: :row, has: box.height, needs: e.needs })
  }

  Frame { grid, box, columns, rows }
}

fn Frame.box_of(self, rect: Rect) -> PixelBox {
  left = @columns[rect.columns.start - 1].start
  top = @rows[rect.rows.start - 1].start
  PixelBox {
    x: @box.x + left,
    y: @box.y + top,
    width: @columns[rect.columns.last() - 1].end - left,
    height: @rows[rect.rows.last() - 1].end - top,
  }
}

pub type Measurement { outermost: Frame }

pub fn measure_layout(layout: Layout, settings: Settings) -> Measurement fails MeasureError {
  whole = PixelBox { x: 0, y: 0, width: settings.width, height: settings.height }
  Measurement { outermost: frame_of(layout.grid, none, whole, settings) }
}

// Returns the box of the area at this path, or none if there's no such area.
pub fn Measurement.box(self, path: Str) -> PixelBox? {
  @outermost.box_of(try @outermost.grid.areas.get(path))
}

// Returns every area's box by its path.
pub fn Measurement.boxes(self) -> Map<Text, PixelBox> {
  var boxes = Map<Text, PixelBox>()
  for name, rect in @outermost.grid.areas { boxes[name] = @outermost.box_of(rect) }
  boxes
}

// Returns the box of a placement on the outermost drawing.
pub fn Measurement.place(self, placement: Str) -> PixelBox fails PlacementError {
  @outermost.box_of(@outermost.grid.place(placement))
}
