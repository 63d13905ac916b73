// Lemmas for changing.stet.
//
// Keep the `Size.max_items()` limits, though `stet prove` passes without them. A proof's strings
// can be of any size, and code's can't. The prover infers the limits here, but not when a program
// that imports the package is released. The scripts in test/ check that.
part of changing

// Areas that have just the cells that a change gives them meet Grid's claims.
proof fn areas_are_sound(grid: Grid, written: Str?, cells: Rect, areas: Map<Text, Rect>) {
  require is_within(cells, grid.row_sizes.size, grid.column_sizes.size)
  require every name: Text { is_area_after(grid, written, cells, name, areas.get(name)) }

  // A caller's release needs the limit.
  require if written is some(name) { name.size <= Size.max_items() and is_area_name(name) }

  claim every name, rect in areas {
    is_within(rect, grid.row_sizes.size, grid.column_sizes.size) and is_area_name(name)
  } by {
    corner = Cell { row: rect.rows.last(), column: rect.columns.last() }
    prove name_after(grid, written, cells, corner) == name
  }

  claim are_apart(areas)
  claim every cell: Cell {
    (every _, rect in areas { not rect.has(cell) })
      == (name_after(grid, written, cells, cell) is none)
  } by {
    if name_after(grid, written, cells, cell) is some(name) {
      prove areas.get(name) is some(rect) and rect.has(cell)
    }
  }
}

// A path is lost just if its own area is gone from the changed grid, or its parent is lost.
proof fn lost_by_parent(path: Str, drawing: Str?, changed: Grid) {
  // A caller's release needs these limits.
  require path.size <= Size.max_items(), if drawing is some(own) { own.size <= Size.max_items() }

  spec (parent, name) = (parent_of(path), split_path(path).1)

  claim is_lost(path, drawing, changed)
    == if parent == drawing {
      not changed.areas.has(name)
    } else {
      parent is some(above) and is_lost(above, drawing, changed)
    }
}
