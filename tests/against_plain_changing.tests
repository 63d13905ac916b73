// Compares changes with the plain version: the cells and drawings that are left, or the error.
import gridareas { ChangeError, Grid, Layout, Rect, Span, parse }
import ./plain_changing { table_of }
import ./plans { LayoutPlan }

// The empty path stands for the outermost drawing.
fn drawings_of(layout: Layout) -> Map<Text, Grid> {
  var drawings: Map<Text, Grid> = Map.of_pairs([("", layout.grid)])
  for path, grid in layout.nested { drawings[path] = grid }
  drawings
}

fn changed(layout: Layout, path: Str, name: Str, rect: Rect) -> Layout {
  placement = "rows from {rect.rows.start} to {rect.rows.end}, "
    + "columns from {rect.columns.start} to {rect.columns.end}"
  if path == "" { return layout.with_name(name, placement) }
  layout.with_name_inside(path, name, placement)
}

// Returns the changed layout, or none if the change is rightly refused.
fn compare(layout: Layout, path: Str, name: Str, rect: Rect) -> Layout? {
  before = drawings_of(layout)
  old_table = table_of(before[path])
  table = old_table.written(name, rect)
  flaw = table.flaw(old_table.names())
  after = changed(layout, path, name, rect) catch ChangeError(:not_a_rectangle(hole)) {
    expect flaw == "{hole.name} in {hole.outline} lacks {hole.cell}"
    return none
  }

  expect flaw is none
  drawings = drawings_of(after)
  grid = drawings[path]
  expect table_of(grid) == table
  expect grid.areas.keys() == table.names() and grid.empty_cells == table.cells_of(".")
  expect grid.row_sizes == before[path].row_sizes
  expect grid.column_sizes == before[path].column_sizes

  gone = old_table.names()
    .filter(area => not table.names().has(area))
    .map(area => if path == "" { "{area}." } else { "{path}.{area}." })
  expect drawings.keys()
    == before.keys().filter(other => not gone.any(area => "{other}.".starts_with(area)))
  expect drawings.all((other, inner) => other == path or inner == before[other])
  after
}

fn spans_in(tracks: Size) -> List<Span> {
  var spans = List<Span>()
  for start in 1..=tracks {
    for last in start..=tracks { spans.push(Span { start, end: last + 1 }) }
  }

  spans
}

fn rects_in(grid: Grid) -> List<Rect> {
  spans_in(grid.count(:row))
    .flat_map(rows => spans_in(grid.count(:column)).map(columns => Rect { rows, columns }))
}

test "every change to one area of a 4 by 4 grid agrees with the plain version" {
  blank = parse("auto*4 .*4")
  rects = rects_in(blank.grid)
  layout = changed(blank, "", "a", rects[each(0..100)])
  for rect in rects {
    for name in ["a", "b", "."] { _ = compare(layout, "", name, rect) }
  }
}

// `name` picks one of the drawing's own names, a new one or a dot.
type Step { drawing: u8, name: u8, cells: u16 }
type Steps = List<Step> where it.size <= 12

test "a run of changes agrees with the plain version" (plan: LayoutPlan, steps: Steps) {
  var layout = parse(plan.text())
  for step in steps {
    drawings = drawings_of(layout)
    path = drawings.key_at(Int(step.drawing) % drawings.size)
    names = drawings[path].areas.keys() + [".", "a", "a-end", "new"]
    rects = rects_in(drawings[path])
    name = names[Int(step.name) % names.size]
    layout = compare(layout, path, name, rects[Int(step.cells) % rects.size]) else continue

    // It's an ordinary layout.
    again = parse(layout.draw(), max_expansion: 0)
    expect again == layout and measured(again) == measured(layout)
  }
}

fn measured(layout: Layout) -> Text {
  "{layout.measure(1_000_000, 1_000_000).boxes()}" catch e { "{e}" }
}
