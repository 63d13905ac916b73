// Turns a placement into row and column numbers on a grid.
import ./geometry { Axis, Rect, Span }
import ./grid { Grid, area_of_line, is_within }
import ./placement { Line, Number, Placement, PlacementError, Range }

// An axis that's left out takes its tracks from the areas that the other axis names, or has all of
// the grid's tracks if it names none.
pub fn resolve(grid: Grid, placement: Placement) -> Rect fails PlacementError {
  claim if succeeds {
    is_within(result, grid.row_sizes.size, grid.column_sizes.size)
  }

  claim if succeeds and placement.rows is some(range) { means(grid, :row, range, result.rows) }
  claim if succeeds and placement.columns is some(range) {
    means(grid, :column, range, result.columns)
  }

  Rect {
    rows: resolve_axis(grid, :row, placement.rows, placement.columns),
    columns: resolve_axis(grid, :column, placement.columns, placement.rows),
  }
}

fn resolve_axis(grid: Grid, axis: Axis, own: Range?, other: Range?) -> Span fails PlacementError {
  if own is some(range) { return resolve_range(grid, axis, range) }
  spans: (Span?, Span?) = match other {
    some(:area(name)) => (area_span(grid, axis, name), none)
    some(:between(start, end)) => (span_beside(grid, axis, start), span_beside(grid, axis, end))
    some(:after(line, _)) | some(:before(line, _)) => (span_beside(grid, axis, line), none)
    some(:track(_)) | none => (none, none)
  }

  (first, second) = spans
  if first is some(a) and second is some(b) {
    return Span { start: min(a.start, b.start), end: max(a.end, b.end) }
  }

  first else second else Span { start: 1, end: grid.count(axis) + 1 }
}

// Returns the tracks of the area that a line is named after.
fn span_beside(grid: Grid, axis: Axis, line: Line) -> Span? fails PlacementError {
  :named(name) = line else return none
  area = area_of_line(name) else fail :unknown_line(name)
  rect = grid.areas.get(area) else fail :unknown_line(name)
  rect.along(axis)
}

fn area_span(grid: Grid, axis: Axis, name: Str) -> Span fails PlacementError {
  rect = grid.areas.get(name) else fail :unknown_area(name)
  rect.along(axis)
}

fn resolve_range(grid: Grid, axis: Axis, range: Range) -> Span fails PlacementError {
  claim if succeeds {
    means(grid, axis, range, result) and result.last() <= grid.count(axis)
  }

  // A range that fits is never refused.
  claim every span: Span {
    if means(grid, axis, range, span) and span.last() <= grid.count(axis) { succeeds }
  }

  tracks = grid.count(axis)
  (start, end) = match range {
    :area(name) => return area_span(grid, axis, name)
    :track(number) => {
      track = counted(number, tracks)
      (track, track + 1)
    }
    :between(first, last) => (line_number(grid, axis, first), line_number(grid, axis, last))
    :after(line, count) => {
      at = line_number(grid, axis, line)
      (at, at + count)
    }
    :before(line, count) => {
      at = line_number(grid, axis, line)
      (at - count, at)
    }
  }

  if min(start, end) < 1 or max(start, end) > tracks + 1 { fail :outside(axis, tracks) }
  if start >= end { fail :no_tracks(axis) }
  Span { start, end }
}

fn line_number(grid: Grid, axis: Axis, line: Line) -> Int fails PlacementError {
  match line {
    :named(name) => grid.line(axis, name) else fail :unknown_line(name)
    :numbered(number) => counted(number, grid.count(axis) + 1)
  }
}

// Counts back from `last` if the number is negative.
fn counted(number: Number, last: Size) -> Int {
  if number < 0 { last + 1 + number } else { number }
}

// What each form of range says about its span.
spec fn means(grid: Grid, axis: Axis, range: Range, span: Span) -> Bool {
  match range {
    :area(name) => grid.areas.get(name) is some(rect) and span == rect.along(axis)
    :track(number) => span.count() == 1
      and if number < 0 {
        is_line(grid, axis, :numbered(number), span.end)
      } else {
        span.start == number
      }
    :between(first, last) =>
      is_line(grid, axis, first, span.start) and is_line(grid, axis, last, span.end)
    :after(line, count) => is_line(grid, axis, line, span.start) and span.count() == count
    :before(line, count) => is_line(grid, axis, line, span.end) and span.count() == count
  }
}

spec fn is_line(grid: Grid, axis: Axis, line: Line, at: Int) -> Bool {
  match line {
    :named(name) => grid.line(axis, name) == at
    :numbered(number) if number < 0 => grid.count(axis) + 1 - at == -number - 1
    :numbered(number) => at == number
  }
}
