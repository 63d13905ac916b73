// Lemmas and loop invariants for parsing.stet.
part of parsing

spec fn is_read_as(drawing: Passage, grid: Grid) -> Bool {
  draws(drawing.lines, grid) and is_well_formed(drawing.lines) and not drawing.has_break()
}

spec fn has_good_heading(section: Section) -> Bool {
  section.is_alone and is_path(section.heading.text)
}

// Something really is wrong with the drawing.
spec fn is_at_fault(drawing: Passage, error: ParseError) -> Bool {
  is_true_of(drawing.lines, error)
    and (drawing.has_break()
      or not is_well_formed(drawing.lines)
      or error.problem is :not_a_rectangle(_)
      or any line in drawing.lines { is_over_limit(line, error) })
}

// Something really is wrong with the section's drawing or its heading.
spec fn is_refusal_of(section: Section, is_repeated: Bool, error: ParseError) -> Bool {
  is_at_fault(section.drawing, error)
    or (error.problem is not :not_a_rectangle(_) and (is_repeated or not has_good_heading(section)))
}

// Each heading above line `next` has its grid, unless it was refused, and there are no other grids.
spec fn Nested.has_drawings_before(self, lines: [Words], next: Int) -> Bool {
  0 <= next <= lines.size
    and (every path, _ in @grids {
      is_path(path) and lines[..next].any(line => path_of(line) == path)
    })
    and every at in 0..next {
      if path_of(lines[at]) is some(path) and not @refused.has(path) {
        @grids.get(path) is some(grid) and draws(lines_from(lines, at + 1), grid)
      }
    }
}

// Either the error that's waiting is right, or nothing is wrong with the sections above line
// `next`.
spec fn Nested.has_verdict_before(self, whole: Passage, next: Int) -> Bool {
  if @first_error is some(error) {
    is_right_about(whole, error)
  } else {
    @refused.is_empty()
      and are_good_sections_before(whole.lines, next)
      and whole.has_breaks_only_under(next)
  }
}

// This is what `parse` claims of its errors.
spec fn is_right_about(whole: Passage, error: ParseError) -> Bool {
  is_true_of_a_drawing(whole.lines, error) and (is_fair(whole.lines, error) or whole.has_break())
}

// Each heading above line `next` is alone on its line, is new, and has a well-formed drawing.
spec fn are_good_sections_before(lines: [Words], next: Int) -> Bool {
  0 <= next <= lines.size and every at in 0..next {
    if path_of(lines[at]) is some(path) {
      lines[at].size == 1
        and is_well_formed(lines_from(lines, at + 1))
        and every earlier in lines[..at] { path_of(earlier) != path }
    }
  }
}

proof fn every_section_is_read(lines: [Words], grid: Grid, nested: Nested) {
  require nested.has_drawings_before(lines, lines.size)
  require draws(lines_from(lines, 0), grid), is_well_formed(lines_from(lines, 0))
  require nested.refused.is_empty(), are_good_sections_before(lines, lines.size)

  claim every layout: Layout {
    if identical(layout.grid, grid) and identical(layout.nested, nested.grids) {
      spells(lines, layout)
    }
  }
}

// A text in which one section is rightly refused is rightly refused as a whole.
proof fn refusal_is_right(
  whole: Passage,
  at: Int,
  section: Section,
  above: Map<Text, Grid>,
  error: ParseError,
) {
  spec path = section.heading.text

  require section.is_at(whole.lines, at), is_refusal_of(section, above.has(path), error)
  require if section.drawing.has_break() { whole.has_break() }
  require if above.has(path) { whole.lines[..at].any(line => path_of(line) == path) }

  claim is_right_about(whole, error)

  refusals_are_fair(whole.lines, at + 1)
}

// What `read_grid` claims of its errors is enough, for any drawing of a text.
proof fn refusals_are_fair(lines: [Words], start: Int) {
  require start == 0 or (1 <= start <= lines.size and path_of(lines[start - 1]) is not none)

  spec drawing = lines_from(lines, start)

  claim every error: ParseError {
    if is_true_of(drawing, error)
        and (not is_well_formed(drawing)
          or error.problem is :not_a_rectangle(_)
          or any line in drawing { is_over_limit(line, error) }) {
      is_fair(lines, error)
    }
  }

  prove every layout: Layout {
    if spells(lines, layout) {
      is_well_formed(drawing) and any grid: Grid { draws(drawing, grid) }
    }
  }

  prove every grid: Grid {
    every error: ParseError {
      if draws(drawing, grid) and is_true_of(drawing, error) {
        error.problem is not :not_a_rectangle(_)
      }
    }
  }
}

// A heading whose area is missing from the grids that were read has none in any layout.
proof fn orphan_is_real(lines: [Words], grid: Grid, nested: Nested, path: Str) {
  require nested.has_drawings_before(lines, lines.size)
  require draws(lines_from(lines, 0), grid)
  require lines.any(line => path_of(line) == path), nested.is_orphan(path, grid)

  claim every layout: Layout { not lays_out(lines, layout) }

  prove every layout: Layout {
    if lays_out(lines, layout) { false }
  } by {
    prove has_area(layout.grid, layout.nested, path)
    same_areas(lines_from(lines, 0), grid, layout.grid)
    if parent_of(path) is some(parent)
        and layout.nested.get(parent) is some(given)
        and nested.grids.get(parent) is some(found)
        and lines.find_where(line => path_of(line) == parent) is some(heading) {
      same_areas(lines_from(lines, heading + 1), found, given)
    }
  }
}
