// Lemmas and loop invariants for measuring.stet.
part of measuring

spec fn is_in_range(box: PixelBox) -> Bool {
  PixelBox { x: 0, y: 0, width: largest_setting, height: largest_setting }.holds(box)
}

spec fn are_in_order(extents: [Extent], length: Int) -> Bool {
  every later in 0..extents.size {
    extents[later].end <= length
      and every earlier in 0..later { extents[earlier].end <= extents[later].start }
  }
}

// Each nested drawing's path is listed once, and after those that are less deep.
spec fn is_by_depth(paths: [Text], layout: Layout) -> Bool {
  (every path in paths { layout.nested.has(path) })
    and (every path, _ in layout.nested { paths.has(path) })
    and every later in 0..paths.size {
      every earlier in 0..later {
        paths[earlier] != paths[later] and depth(paths[earlier]) <= depth(paths[later])
      }
    }
}

proof fn parent_is_earlier(layout: Layout, paths: [Text], at: Int) {
  require is_by_depth(paths, layout), 0 <= at < paths.size

  spec (drawing, name) = (parent_of(paths[at]), split_path(paths[at]).1)

  claim if drawing is some(parent) {
    (any earlier in 0..at { paths[earlier] == parent })
      and layout.nested.get(parent) is some(grid)
      and grid.areas.has(name)
  } else {
    layout.grid.areas.has(name)
  }

  if drawing is some(parent) {
    prove paths[at].bytes == parent.bytes + ['.'] + name.bytes
    prove depth(parent) < depth(paths[at])
  }
}

proof fn areas_are_apart(frame: Frame, one: Str, other: Str) {
  claim if one != other and frame.area_box(one) is some(a) and frame.area_box(other) is some(b) {
    a.is_apart_from(b)
  }

  if one != other
      and frame.grid.areas.get(one) is some(a)
      and frame.grid.areas.get(other) is some(b) {
    // Two rectangles that shared a row and a column would share this cell.
    cell = Cell {
      row: max(a.rows.start, b.rows.start),
      column: max(a.columns.start, b.columns.start),
    }

    prove not (a.has(cell) and b.has(cell))
  }
}

proof fn siblings_are_apart(measured: Measurement, one: Str, other: Str) {
  claim if one != other
      and parent_of(one) == parent_of(other)
      and measured.box(one) is some(a)
      and measured.box(other) is some(b) {
    a.is_apart_from(b)
  }

  areas_are_apart(measured.outermost, one, other)
  if one.cut_last('.') is (parent, some(a))
      and other.cut_last('.').1 is some(b)
      and measured.nested.get(parent) is some(frame) {
    areas_are_apart(frame, a, b)
  }
}

proof fn frames_tile(measured: Measurement, layout: Layout, settings: Settings) {
  require measured.measures(layout, settings)

  claim measured.is_tiled(settings.width, settings.height)

  prove every one: Text {
    every other: Text {
      if one != other
          and parent_of(one) == parent_of(other)
          and measured.box(one) is some(a)
          and measured.box(other) is some(b) {
        a.is_apart_from(b)
      }
    }
  } by {
    siblings_are_apart(measured, one, other)
  }
}
