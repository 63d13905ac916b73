// Reads a whole text into a Layout. reading.stet reads each of its drawings.
part proofs/parsing

import ./comments { are_by_line, breaks_in_comments }
import ./grid { Grid }
import ./layout { Layout, has_area, layout_of }
import ./meaning {
  draws, is_fair, is_over_limit, is_true_of, is_true_of_a_drawing, is_well_formed, lays_out,
  lines_from, path_of, spells,
}
import ./paths { is_path, parent_of, split_path }
import ./problems { ParseError, error_at }
import ./proofs/one_meaning { same_areas }
import ./reading { read_grid }
import ./repeats { Budget }
import ./words { Word, Words, hides_a_break, lines_of_words }

// Fails at the first line that's wrong.
pub fn read_layout(text: Str, max_expansion: Size) -> Layout fails ParseError {
  claim if succeeds { spells(lines_of_words(text), result) }
  claim if fails error { is_true_of_a_drawing(lines_of_words(text), error) }
  claim if succeeds { not hides_a_break(text) }
  claim if fails error { is_fair(lines_of_words(text), error) or hides_a_break(text) }

  lines = lines_of_words(text)
  breaks = breaks_in_comments(text)
  var budget = Budget.new(max_expansion)
  grid = read_drawing(lines, 0, Word { text: "", line: 1, column: 1 }, breaks, edit budget)

  // Reading goes on past an error, since a heading above it may depend on a drawing below it.
  var nested = Map<Text, Grid>(), refused = Set<Text>(), first_error: ParseError? = none
  for at, words in lines {
    invariant first_error is not none or refused.is_empty()
    invariant has_drawings_before(lines, at, nested, refused)
    invariant first_error is not none or are_good_sections_before(lines, at)

    // The error that's waiting already meets this function's claims.
    invariant if first_error is some(error) {
      is_true_of_a_drawing(lines, error) and (is_fair(lines, error) or breaks.size > 0)
    }

    invariant first_error is not none or are_under_headings_from(lines, at, breaks)

    heading = heading_of(words) else continue
    nested[heading.text] = read_nested(lines, at, heading, nested, breaks, edit budget) catch e {
      refused.add(heading.text)
      if first_error is none { first_error = e }
      continue
    }
  }

  for at, words in lines {
    invariant first_error is not none or every line in lines[..at] {
      if heading_of(line) is some(done) { has_area(grid, nested, done.text) }
    }

    heading = heading_of(words) else continue
    if first_error is some(e) and (e.line, e.column) <= (heading.line, heading.column) { break }
    if split_path(heading.text).0 is some(parent) and refused.has(parent) { continue }
    if not has_area(grid, nested, heading.text) {
      proof orphan_is_real(lines, at, heading.text, grid, nested, refused)
      fail error_at(heading, :no_such_area(heading.text))
    }
  }

  if first_error is some(e) { fail e }

  // Every break is in some drawing, and none of those was refused.
  prove if breaks.size > 0 { is_under_a_heading(lines, lines.size, breaks[0].line) }

  layout = layout_of(grid, nested)
  proof every_section_is_read(lines, layout, refused)
  layout
}

// Returns a heading without its colon, or none if the line isn't meant as a heading.
fn heading_of(words: Words) -> Word? {
  from words

  Word { ..words[0], text: try words[0].text.strip_suffix(":") }
}

// Returns the lines from `start` up to the next heading.
fn drawing_at(lines: [Words], start: Size) -> [Words] {
  require start <= lines.size

  claim identical(result, lines_from(lines, start))

  rest = lines[start..]
  rest[..rest.find_where(words => heading_of(words) is not none) else rest.size]
}

// Reads the drawing whose heading is `lines[at]`.
fn read_nested(
  lines: [Words],
  at: Size,
  heading: Word,
  nested: Map<Text, Grid>,
  breaks: [ParseError],
  edit budget: Budget,
) -> Grid fails ParseError {
  require at < lines.size
  proved require are_by_line(breaks)
  proved require path_of(lines[at]) == heading.text
  proved require if nested.has(heading.text) {
    lines[..at].any(line => path_of(line) == heading.text)
  }

  claim if succeeds {
    draws(lines_from(lines, at + 1), result)
      and is_well_formed(lines_from(lines, at + 1))
      and lines[at].size == 1
      and is_path(heading.text)
      and not nested.has(heading.text)
      and are_outside(lines, at + 1, heading.line, breaks)
  }

  claim if fails error {
    is_true_of_a_drawing(lines, error) and (is_fair(lines, error) or breaks.size > 0)
  }

  path = heading.text
  if lines[at].size > 1 or not is_path(path) { fail error_at(heading, :bad_heading) }
  if nested.has(path) { fail error_at(heading, :drawn_twice(path)) }
  read_drawing(lines, at + 1, heading, breaks, edit budget)
}

// Reads the drawing that begins at `lines[start]`. Its comments are those from its heading's line
// down to the next heading, and it's refused if one of them has any of the `breaks`.
fn read_drawing(
  lines: [Words],
  start: Size,
  heading: Word,
  breaks: [ParseError],
  edit budget: Budget,
) -> Grid fails ParseError {
  require start <= lines.size
  proved require start == 0 or path_of(lines[start - 1]) is not none
  proved require are_by_line(breaks)

  claim if succeeds {
    draws(lines_from(lines, start), result)
      and is_well_formed(lines_from(lines, start))
      and are_outside(lines, start, heading.line, breaks)
  }

  claim if fails error {
    is_true_of_a_drawing(lines, error) and (is_fair(lines, error) or breaks.size > 0)
  }

  proof refusals_are_fair(lines, start)
  drawing = drawing_at(lines, start)
  next_heading = lines.get(start + drawing.size)
  hidden = breaks.get(breaks.partition_point(each => each.line < heading.line))
  if hidden is some(first) and not (next_heading is some(next) and next[0].line <= first.line) {
    // A mistake before the break comes first. But the comment may be hiding the drawing's rows.
    _ = read_grid(drawing, heading, edit budget) catch e {
      if e.line <= first.line and e.problem is not :no_rows { fail e }
    }

    fail first
  }

  read_grid(drawing, heading, edit budget)
}
