// Turns a placement into row and column numbers on a grid.
import ./geometry { Axis, Rect, Span, around }
import ./grid { Grid, area_of_line, is_within }
import ./placement { Line, Number, Placement, PlacementError, Range }

// An axis that's left out takes its tracks from the areas that the other axis names, or has all of
// the grid's tracks if it names none.
pub fn resolve(grid: Grid, placement: Placement) -> Rect fails PlacementError {
  // It's accepted just if it fits, and there's only one place where it can land.
  claim if succeeds { lands_on(grid, placement, result) }
  claim every rect: Rect {
    if lands_on(grid, placement, rect) { succeeds and result == rect }
  }

  Rect {
    rows: resolve_axis(grid, :row, placement.rows, placement.columns),
    columns: resolve_axis(grid, :column, placement.columns, placement.rows),
  }
}

fn resolve_axis(grid: Grid, axis: Axis, own: Range?, other: Range?) -> Span fails PlacementError {
  if own is some(range) { resolve_range(grid, axis, range) } else { implied(grid, axis, other) }
}

// Returns the tracks of an axis that's left out.
fn implied(grid: Grid, axis: Axis, other: Range?) -> Span fails PlacementError {
  claim if succeeds {
    is_implied(grid, axis, other, result) and result.last() <= grid.count(axis)
  }

  claim every span: Span {
    if succeeds and is_implied(grid, axis, other, span) { result == span }
  }

  // It fails only where the other axis would.
  claim every across: Axis {
    every span: Span {
      if other is some(range) and means(grid, across, range, span) { succeeds }
    }
  }

  claim if other is none { succeeds }

  spans: (Span?, Span?) = match other {
    some(:area(name)) => (area_span(grid, axis, name), none)
    some(:between(start, end)) => (span_beside(grid, axis, start), span_beside(grid, axis, end))
    some(:after(line, _)) | some(:before(line, _)) => (span_beside(grid, axis, line), none)
    some(:track(_)) | none => (none, none)
  }

  (first, second) = spans
  if first is some(a) and second is some(b) { return around(a, b) }
  first else second else Span { start: 1, end: grid.count(axis) + 1 }
}

// Returns the tracks of the area that a line is named after.
fn span_beside(grid: Grid, axis: Axis, line: Line) -> Span? fails PlacementError {
  claim every area, rect in grid.areas {
    if is_edge_of(line, area) { succeeds and result == rect.along(axis) }
  }

  claim if succeeds and result is not none {
    any area, _ in grid.areas { is_edge_of(line, area) }
  }

  claim if line is :numbered(_) { succeeds }

  :named(name) = line else return none
  area = area_of_line(name) else fail :unknown_line(name)
  rect = grid.areas.get(area) else fail :unknown_line(name)
  rect.along(axis)
}

fn area_span(grid: Grid, axis: Axis, name: Str) -> Span fails PlacementError {
  rect = grid.areas.get(name) else fail :unknown_area(name)
  rect.along(axis)
}

fn resolve_range(grid: Grid, axis: Axis, range: Range) -> Span fails PlacementError {
  claim if succeeds {
    means(grid, axis, range, result) and result.last() <= grid.count(axis)
  }

  // A range that fits is never refused.
  claim every span: Span {
    if means(grid, axis, range, span) and span.last() <= grid.count(axis) {
      succeeds and result == span
    }
  }

  tracks = grid.count(axis)
  (start, end) = match range {
    :area(name) => return area_span(grid, axis, name)
    :track(number) => {
      track = counted(number, tracks)
      (track, track + 1)
    }
    :between(first, last) => (line_number(grid, axis, first), line_number(grid, axis, last))
    :after(line, count) => {
      at = line_number(grid, axis, line)
      (at, at + count)
    }
    :before(line, count) => {
      at = line_number(grid, axis, line)
      (at - count, at)
    }
  }

  if min(start, end) < 1 or max(start, end) > tracks + 1 { fail :outside(axis, tracks) }
  if start >= end { fail :no_tracks(axis) }
  Span { start, end }
}

fn line_number(grid: Grid, axis: Axis, line: Line) -> Int fails PlacementError {
  match line {
    :named(name) => grid.line(axis, name) else fail :unknown_line(name)
    :numbered(number) => counted(number, grid.count(axis) + 1)
  }
}

// Counts back from `last` if the number is negative.
fn counted(number: Number, last: Size) -> Int {
  if number < 0 { last + 1 + number } else { number }
}

// The rectangle is inside the grid, and is where the placement says.
pub spec fn lands_on(grid: Grid, placement: Placement, rect: Rect) -> Bool {
  is_within(rect, grid.row_sizes.size, grid.column_sizes.size)
    and is_asked_for(grid, :row, placement.rows, placement.columns, rect.rows)
    and is_asked_for(grid, :column, placement.columns, placement.rows, rect.columns)
}

spec fn is_asked_for(grid: Grid, axis: Axis, own: Range?, other: Range?, span: Span) -> Bool {
  if own is some(range) {
    means(grid, axis, range, span)
  } else {
    is_implied(grid, axis, other, span)
  }
}

// The span is the shortest that holds every area that the other axis names. If that names none,
// it's the whole grid.
spec fn is_implied(grid: Grid, axis: Axis, other: Range?, span: Span) -> Bool {
  if any name, _ in grid.areas { mentions(other, name) } {
    (every name, rect in grid.areas {
      if mentions(other, name) {
        span.start <= rect.along(axis).start and rect.along(axis).end <= span.end
      }
    })
      and (any name, rect in grid.areas {
        mentions(other, name) and rect.along(axis).start == span.start
      })
      and (any name, rect in grid.areas {
        mentions(other, name) and rect.along(axis).end == span.end
      })
  } else {
    span.start == 1 and span.count() == grid.count(axis)
  }
}

spec fn mentions(range: Range?, area: Str) -> Bool {
  match range {
    some(:area(name)) => name == area
    some(:between(first, last)) => is_edge_of(first, area) or is_edge_of(last, area)
    some(:after(line, _)) | some(:before(line, _)) => is_edge_of(line, area)
    some(:track(_)) | none => false
  }
}

spec fn is_edge_of(line: Line, area: Str) -> Bool {
  line is :named(name)
    and (name.bytes == area.bytes + "-start".bytes or name.bytes == area.bytes + "-end".bytes)
}

// What each form of range says about its span.
spec fn means(grid: Grid, axis: Axis, range: Range, span: Span) -> Bool {
  match range {
    :area(name) => grid.areas.get(name) is some(rect) and span == rect.along(axis)
    :track(number) => span.count() == 1
      and if number < 0 {
        is_line(grid, axis, :numbered(number), span.end)
      } else {
        span.start == number
      }
    :between(first, last) =>
      is_line(grid, axis, first, span.start) and is_line(grid, axis, last, span.end)
    :after(line, count) => is_line(grid, axis, line, span.start) and span.count() == count
    :before(line, count) => is_line(grid, axis, line, span.end) and span.count() == count
  }
}

spec fn is_line(grid: Grid, axis: Axis, line: Line, at: Int) -> Bool {
  match line {
    :named(name) => grid.line(axis, name) == at
    :numbered(number) if number < 0 => grid.count(axis) + 1 - at == -number - 1
    :numbered(number) => at == number
  }
}
