// Lemmas and loop invariants for parsing.stet.
part of parsing

// Each heading above line `next` has its grid, unless it was refused, and there are no other grids.
spec fn has_drawings_before(
  lines: [Words],
  next: Int,
  nested: Map<Text, Grid>,
  refused: Set<Text>,
) -> Bool {
  0 <= next <= lines.size
    and (every path, _ in nested {
      is_path(path) and lines[..next].any(line => path_of(line) == path)
    })
    and every at in 0..next {
      if path_of(lines[at]) is some(path) and not refused.has(path) {
        nested.get(path) is some(grid) and draws(lines_from(lines, at + 1), grid)
      }
    }
}

// Each heading above line `next` is alone on its line, is new, and has a well-formed drawing.
spec fn are_good_sections_before(lines: [Words], next: Int) -> Bool {
  0 <= next <= lines.size and every at in 0..next {
    if path_of(lines[at]) is some(path) {
      lines[at].size == 1
        and is_well_formed(lines_from(lines, at + 1))
        and every earlier in lines[..at] { path_of(earlier) != path }
    }
  }
}

proof fn every_section_is_read(lines: [Words], layout: Layout, refused: Set<Text>) {
  require draws(lines_from(lines, 0), layout.grid), is_well_formed(lines_from(lines, 0))
  require has_drawings_before(lines, lines.size, layout.nested, refused), refused.is_empty()
  require are_good_sections_before(lines, lines.size)

  claim spells(lines, layout)
}

// Each break is above line `top` of the text, or else under a heading after `lines[start]`.
spec fn are_outside(lines: [Words], start: Int, top: Int, breaks: [ParseError]) -> Bool {
  every each in breaks {
    each.line < top or is_under_a_heading(lines, start, each.line)
  }
}

spec fn are_under_headings_from(lines: [Words], start: Int, breaks: [ParseError]) -> Bool {
  every each in breaks { is_under_a_heading(lines, start, each.line) }
}

spec fn is_under_a_heading(lines: [Words], start: Int, line: Int) -> Bool {
  any at in 0..lines.size {
    start <= at and path_of(lines[at]) is not none and lines[at][0].line <= line
  }
}

// What `read_grid` claims of its errors is enough, for any drawing of a text.
proof fn refusals_are_fair(lines: [Words], start: Int) {
  require start == 0 or (1 <= start <= lines.size and path_of(lines[start - 1]) is not none)

  spec drawing = lines_from(lines, start)

  claim every error: ParseError {
    if is_true_of(drawing, error)
        and (not is_well_formed(drawing)
          or error.problem is :not_a_rectangle(_)
          or any line in drawing { is_over_limit(line, error) }) {
      is_fair(lines, error)
    }
  }

  prove every layout: Layout {
    if spells(lines, layout) {
      is_well_formed(drawing) and any grid: Grid { draws(drawing, grid) }
    }
  }

  prove every grid: Grid {
    every error: ParseError {
      if draws(drawing, grid) and is_true_of(drawing, error) {
        error.problem is not :not_a_rectangle(_)
      }
    }
  }
}

// A heading whose area is missing from the grids that were read has none in any layout.
proof fn orphan_is_real(
  lines: [Words],
  at: Int,
  path: Str,
  grid: Grid,
  nested: Map<Text, Grid>,
  refused: Set<Text>,
) {
  require 0 <= at < lines.size, path_of(lines[at]) == path
  require draws(lines_from(lines, 0), grid), has_drawings_before(lines, lines.size, nested, refused)
  require not has_area(grid, nested, path)
  require if parent_of(path) is some(parent) { not refused.has(parent) }

  claim every layout: Layout { not lays_out(lines, layout) }

  prove every layout: Layout {
    if lays_out(lines, layout) { false }
  } by {
    prove has_area(layout.grid, layout.nested, path)
    same_areas(lines_from(lines, 0), grid, layout.grid)
    if parent_of(path) is some(parent)
        and layout.nested.get(parent) is some(given)
        and nested.get(parent) is some(found)
        and not refused.has(parent)
        and lines.find_where(line => path_of(line) == parent) is some(heading) {
      same_areas(lines_from(lines, heading + 1), found, given)
    }
  }
}
