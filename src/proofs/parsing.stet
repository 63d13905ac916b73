// Lemmas and loop invariants for parsing.stet. Its functions make their claims about sections, and
// the lemmas carry those over to the text's lines, which is what `parse` makes its claims about.
part of parsing

spec fn is_read_as(drawing: Passage, grid: Grid) -> Bool {
  draws(drawing.lines, grid) and is_well_formed(drawing.lines) and not drawing.has_break()
}

spec fn has_good_heading(section: Section) -> Bool {
  section.is_alone and is_path(section.heading.text)
}

// Something really is wrong with the drawing.
spec fn is_at_fault(drawing: Passage, error: ParseError) -> Bool {
  is_true_of(drawing.lines, error)
    and (drawing.has_break()
      or not is_well_formed(drawing.lines)
      or error.problem is :not_a_rectangle(_)
      or any line in drawing.lines { is_over_limit(line, error) })
}

// Something really is wrong with the section's drawing or its heading.
spec fn is_refusal_of(section: Section, is_repeated: Bool, error: ParseError) -> Bool {
  is_at_fault(section.drawing, error)
    or (error.problem is not :not_a_rectangle(_) and (is_repeated or not has_good_heading(section)))
}

spec fn is_repeated(sections: [Section], index: Int) -> Bool {
  0 <= index < sections.size and any earlier in 0..index {
    sections[earlier].heading.text == sections[index].heading.text
  }
}

// This is what the first `count` sections come to.
spec fn Nested.is_read_from(self, sections: [Section], count: Int) -> Bool {
  0 <= count <= sections.size
    and (every path, _ in @grids {
      is_path(path) and any index in 0..count { sections[index].heading.text == path }
    })
    and (every index in 0..count {
      @refused.has(sections[index].heading.text)
        or (@grids.get(sections[index].heading.text) is some(grid)
          and is_read_as(sections[index].drawing, grid))
    })
    and if @first_error is some(error) {
      any index in 0..count {
        is_refusal_of(sections[index], is_repeated(sections, index), error)
      }
    } else {
      @refused.is_empty() and every index in 0..count {
        has_good_heading(sections[index]) and not is_repeated(sections, index)
      }
    }
}

proof fn every_section_is_read(lines: [Words], sections: [Section], grid: Grid, nested: Nested) {
  require are_sections_of(sections, lines), nested.is_read_from(sections, sections.size)
  require draws(lines_from(lines, 0), grid), is_well_formed(lines_from(lines, 0))
  require nested.first_error is none

  claim every layout: Layout {
    if identical(layout.grid, grid) and identical(layout.nested, nested.grids) {
      spells(lines, layout)
    }
  }
}

// A text in which one section is rightly refused is rightly refused as a whole.
proof fn blame_is_fair(lines: [Words], sections: [Section], error: ParseError) {
  require are_sections_of(sections, lines)
  require any index in 0..sections.size {
    is_refusal_of(sections[index], is_repeated(sections, index), error)
  }

  claim is_true_of_a_drawing(lines, error)
  claim is_fair(lines, error) or sections.any(each => each.drawing.has_break())

  prove every index, section in sections {
    if is_refusal_of(section, is_repeated(sections, index), error) {
      is_fair(lines, error) or section.drawing.has_break()
    }
  } by {
    refusals_are_fair(lines, section.at + 1)
  }
}

// What `read_grid` claims of its errors is enough, for any drawing of a text.
proof fn refusals_are_fair(lines: [Words], start: Int) {
  require start == 0 or (1 <= start <= lines.size and path_of(lines[start - 1]) is not none)

  spec drawing = lines_from(lines, start)

  claim every error: ParseError {
    if is_true_of(drawing, error)
        and (not is_well_formed(drawing)
          or error.problem is :not_a_rectangle(_)
          or any line in drawing { is_over_limit(line, error) }) {
      is_fair(lines, error)
    }
  }

  prove every layout: Layout {
    if spells(lines, layout) {
      is_well_formed(drawing) and any grid: Grid { draws(drawing, grid) }
    }
  }

  prove every grid: Grid {
    every error: ParseError {
      if draws(drawing, grid) and is_true_of(drawing, error) {
        error.problem is not :not_a_rectangle(_)
      }
    }
  }
}

// A heading whose area is missing from the grids that were read has none in any layout.
proof fn orphan_is_real(
  lines: [Words],
  sections: [Section],
  grid: Grid,
  nested: Nested,
  path: Str,
) {
  require are_sections_of(sections, lines), nested.is_read_from(sections, sections.size)
  require draws(lines_from(lines, 0), grid)
  require any section in sections { section.heading.text == path }, nested.is_orphan(path, grid)

  claim every layout: Layout { not lays_out(lines, layout) }

  prove every layout: Layout {
    if lays_out(lines, layout) { false }
  } by {
    prove has_area(layout.grid, layout.nested, path)
    same_areas(lines_from(lines, 0), grid, layout.grid)
    if parent_of(path) is some(parent)
        and layout.nested.get(parent) is some(given)
        and nested.grids.get(parent) is some(found)
        and sections.find_where(section => section.heading.text == parent) is some(index) {
      same_areas(sections[index].drawing.lines, found, given)
    }
  }
}
