// The same words can't stand for two different grids, or two different layouts.
import ../geometry { Cell, is_in_reading_order }
import ../grid { Grid }
import ../layout { Layout }
import ../meaning { draws, lays_out, lines_from, path_of, writes }
import ../words { Words }

pub proof fn one_layout(lines: [Words], a: Layout, b: Layout) {
  require lays_out(lines, a), lays_out(lines, b)

  claim a == b

  one_grid(lines_from(lines, 0), a.grid, b.grid)
  prove every at, line in lines {
    if path_of(line) is some(path) { a.nested.get(path) == b.nested.get(path) }
  } by {
    if path_of(line) is some(path)
        and a.nested.get(path) is some(one)
        and b.nested.get(path) is some(other) {
      one_grid(lines_from(lines, at + 1), one, other)
    }
  }
}

// A drawing has only one grid.
proof fn one_grid(lines: [Words], a: Grid, b: Grid) {
  require draws(lines, a), draws(lines, b)

  claim a == b

  same_areas(lines, a, b)
  one_order(a.empty_cells, b.empty_cells)
}

proof fn one_order(a: [Cell], b: [Cell]) {
  require is_in_reading_order(a), is_in_reading_order(b)
  require every cell: Cell { a.has(cell) == b.has(cell) }
  decreases a.size

  claim a == b

  if a.size > 0 and b.size > 0 { one_order(a[1..], b[1..]) }
}

pub proof fn same_areas(lines: [Words], a: Grid, b: Grid) {
  require draws(lines, a), draws(lines, b)

  claim a.areas == b.areas

  prove every name, _ in a.areas { b.areas.get(name) == a.areas.get(name) } by {
    same_area(lines, a, b, name)
  }

  prove every name, _ in b.areas { a.areas.get(name) == b.areas.get(name) }
}

proof fn same_area(lines: [Words], a: Grid, b: Grid, name: Str) {
  require draws(lines, a), draws(lines, b), a.areas.has(name)

  claim b.areas.get(name) == a.areas.get(name)

  rect = a.areas[name]
  prove writes(lines, Cell { row: rect.rows.start, column: rect.columns.start }, name)
  prove writes(lines, Cell { row: rect.rows.last(), column: rect.columns.last() }, name)
  other = b.areas[name]
  prove writes(lines, Cell { row: other.rows.start, column: other.columns.start }, name)
  prove writes(lines, Cell { row: other.rows.last(), column: other.columns.last() }, name)
}
