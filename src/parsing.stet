// Reads a whole text into a Layout. sections.stet cuts it into drawings, and reading.stet reads the
// lines of each.
part proofs/parsing

import ./comments { first_break, hides_a_break }
import ./grid { Grid }
import ./layout { Layout, has_area, layout_of }
import ./meaning {
  draws, is_fair, is_over_limit, is_true_of, is_true_of_a_drawing, is_well_formed, lays_out,
  lines_from, path_of, spells,
}
import ./paths { is_path, parent_of, split_path }
import ./problems { ParseError, error_at }
import ./proofs/one_meaning { same_areas }
import ./reading { read_grid }
import ./repeats { Budget }
import ./sections { Passage, Section, heading_of }
import ./words { Scan, Word, Words, are_by_line, scan }

// What came of reading the sections: the grids and the refused drawings, by path.
type Nested {
  grids: Map<Text, Grid> = Map(),
  refused: Set<Text> = Set(),
  first_error: ParseError? = none,
}

// Fails at the first line that's wrong.
pub fn read_layout(text: Str, max_expansion: Size) -> Layout fails ParseError {
  claim if succeeds { spells(scan(text).lines, result) }
  claim if fails error { is_true_of_a_drawing(scan(text).lines, error) }
  claim if succeeds { not hides_a_break(text) }
  claim if fails error { is_fair(scan(text).lines, error) or hides_a_break(text) }

  Scan { lines, comments } = scan(text)
  whole = Passage { lines, comments }
  var budget = Budget.new(max_expansion)
  proof refusals_are_fair(lines, 0)
  grid = read_drawing(whole.first_drawing(), edit budget)
    else fail ParseError { line: 1, column: 1, problem: :no_rows }

  nested = read_sections(whole, edit budget)
  if nested.first_orphan(lines, grid) is some(heading) {
    proof orphan_is_real(lines, grid, nested, heading.text)
    fail error_at(heading, :no_such_area(heading.text))
  }

  if nested.first_error is some(error) { fail error }

  // Every comment is in some drawing, and none of those was refused.
  prove not whole.has_break()
  proof every_section_is_read(lines, grid, nested)
  layout_of(grid, nested.grids)
}

// Reading goes on past an error, since a heading above it may depend on a drawing below it.
fn read_sections(whole: Passage, edit budget: Budget) -> Nested {
  proved require are_by_line(whole.comments) and whole.has_breaks_only_under(0)

  claim result.has_drawings_before(whole.lines, whole.lines.size)
  claim result.has_verdict_before(whole, whole.lines.size)

  var nested = Nested {}
  for at in 0..whole.lines.size {
    invariant nested.has_drawings_before(whole.lines, at)
    invariant nested.has_verdict_before(whole, at)

    section = whole.section_at(at) else continue
    path = section.heading.text
    nested.grids[path] = read_section(section, nested.grids, edit budget) catch e {
      proof refusal_is_right(whole, at, section, nested.grids, e)
      nested.refused.add(path)
      if nested.first_error is none { nested.first_error = e }
      continue
    }
  }

  nested
}

fn read_section(section: Section, above: Map<Text, Grid>, edit budget: Budget) -> Grid
    fails ParseError {
  claim if succeeds {
    has_good_heading(section)
      and not above.has(section.heading.text)
      and is_read_as(section.drawing, result)
  }

  claim if fails error {
    is_refusal_of(section, above.has(section.heading.text), error)
  }

  heading = section.heading
  if not section.is_alone or not is_path(heading.text) { fail error_at(heading, :bad_heading) }
  if above.has(heading.text) { fail error_at(heading, :drawn_twice(heading.text)) }
  read_drawing(section.drawing, edit budget) else fail error_at(heading, :no_rows)
}

// Returns none if the drawing has no rows, and nothing else is wrong with it. A break in a comment
// comes ahead of that, since it may be hiding them, and after any other mistake on its own line.
fn read_drawing(drawing: Passage, edit budget: Budget) -> Grid? fails ParseError {
  claim if succeeds {
    if result is some(grid) { is_read_as(drawing, grid) } else { not is_well_formed(drawing.lines) }
  }

  claim if fails error { is_at_fault(drawing, error) }

  bad_comment = first_break(drawing.comments)
  grid = read_grid(drawing.lines, edit budget) catch e {
    if bad_comment is some(error) and error.line < e.line { fail error }
    fail e
  }

  if bad_comment is some(error) { fail error }
  grid
}

// Returns the first heading whose area doesn't exist, unless another error comes before it. That
// can be told only once all of the drawings are read, since they may come in any order.
fn Nested.first_orphan(self, lines: [Words], outermost: Grid) -> Word? {
  from lines

  claim if result is some(heading) {
    @is_orphan(heading.text, outermost) and lines.any(line => path_of(line) == heading.text)
  }

  claim if result is none and @first_error is none {
    every line in lines {
      if path_of(line) is some(path) { not @is_orphan(path, outermost) }
    }
  }

  for words in lines {
    heading = heading_of(words) else continue
    if @first_error is some(e) and (e.line, e.column) <= (heading.line, heading.column) { break }
    if @is_orphan(heading.text, outermost) { return heading }
  }

  none
}

// A path isn't looked up in a drawing that was refused, since its area may be just what's
// misspelled.
fn Nested.is_orphan(self, path: Str, outermost: Grid) -> Bool {
  if split_path(path).0 is some(parent) and @refused.has(parent) { return false }
  not has_area(outermost, @grids, path)
}
