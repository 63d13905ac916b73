// Lemmas for grid.stet.
part of grid

// Areas that have just the cells that a change gives them meet Grid's claims.
proof fn areas_are_sound(grid: Grid, written: Str?, cells: Rect, areas: Map<Text, Rect>) {
  require is_within(cells, grid.row_sizes.size, grid.column_sizes.size)
  require if written is some(name) { name.size <= Size.max_items() and is_area_name(name) }
  require every name: Text { grid.is_area_after(written, cells, name, areas.get(name)) }

  claim every name, rect in areas {
    is_within(rect, grid.row_sizes.size, grid.column_sizes.size) and is_area_name(name)
  } by {
    corner = Cell { row: rect.rows.last(), column: rect.columns.last() }
    prove grid.name_after(written, cells, corner) == name
  }

  claim are_apart(areas)
  claim every cell: Cell {
    (every _, rect in areas { not rect.has(cell) })
      == (grid.name_after(written, cells, cell) is none)
  } by {
    if grid.name_after(written, cells, cell) is some(name) {
      prove areas.get(name) is some(rect) and rect.has(cell)
    }
  }
}
