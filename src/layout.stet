// A whole drawing, with the drawings inside its areas.
part proofs/layout, proofs/layout_text

import ./changing {
  ChangeError, grid_with_name, is_changed_from, keeps_drawings_of, refuses, with_drawing,
}
import ./comments { are_by_line, breaks_in_comments }
import ./drawing { draw_grid, is_table_of, ruler_height, sizes_read_back }
import ./geometry { Cell, is_in_reading_order }
import ./grid { Grid }
import ./lengths
import ./meaning {
  copies, draws, fills, is_fair, is_over_limit, is_true_of, is_true_of_a_drawing, is_well_formed,
  lays_out, lines_from, path_of, spells, writes,
}
import ./measuring { MeasureError, Measurement, checked, measure_layout }
import ./paths { NoDrawing, is_path, parent_of, split_path }
import ./placement { PlacementError }
import ./problems { ParseError, error_at }
import ./proofs/round_trip { table_draws_its_grid, table_in }
import ./proofs/spacing { is_unbroken, is_whole_lines, word_table }
import ./reading { read_grid }
import ./repeats { Budget }
import ./settings { Settings }
import ./words {
  Word, Words, hides_a_break, is_one_word, lines_in, lines_of_words, unmarked, words_in,
}

// `grid` is the outermost drawing. `nested` has all of the others, in the order they were written,
// each under its area's path, such as "main" or "main.chart". Being flat, it can hold any depth.
pub type Layout { pub readonly grid: Grid, pub readonly nested: Map<Text, Grid> }
  // Each nested drawing is in an area of its parent, under a path that a heading can hold.
  claim every path, _ in @nested { has_area(@grid, @nested, path) and is_path(path) }

pub Layout is Equal

internal fn layout_of(take grid: Grid, take nested: Map<Text, Grid>) -> Layout {
  proved require every path, _ in nested { has_area(grid, nested, path) and is_path(path) }

  Layout { grid, nested }
}

// Returns the drawing inside the area at this path, or none if there isn't one.
pub fn Layout.inside(self, path: Str) -> read Grid? { @nested.get(path) }

// Draws the layout as text that parses to an equal layout. Repeats are written out in full.
pub fn Layout.draw(self) -> Text {
  claim terminates
  claim never panics
  claim if @sizes_read_back() { @is_drawn_as(result) }

  var text = @grid.draw()
  spec var paths: [Text] = []
  for path, grid in @nested {
    invariant every each, _ in @nested { paths.has(each) != _rest.has(each) }

    // The text so far has the outermost grid, and a section for each path that's done.
    invariant if @sizes_read_back() {
      @is_written_in(word_table(text), paths) and not text.has('#')
    }

    inner = draw_grid(grid, "  ")
    proof if @sizes_read_back() { section_is_added(self, paths, text, path, inner) }
    text.add("\n{path}:\n{inner}")
    spec paths = paths + [path]
  }

  proof if @sizes_read_back() { text_is_complete(self, text, paths) }
  text
}

// Measures the layout into boxes of whole pixels. Each argument has to be from 0 to 1,000,000.
pub fn Layout.measure(
  self,
  width: Int,
  height: Int,
  column_gap: Int = 0,
  row_gap: Int = 0,
  font_size: Int = 16,
  pixels_per_inch: Int = 96,
) -> Measurement fails MeasureError {
  claim terminates
  claim never panics except [lengths.decimal_of]

  // Each drawing's tracks divide its box. See `Measurement.measures`.
  claim if succeeds {
    result.measures(self, Settings {
      width,
      height,
      column_gap,
      row_gap,
      font_size,
      pixels_per_inch,
    })
  }

  claim if succeeds { result.is_tiled(width, height) }

  // It's refused for a setting just if one is out of range.
  spec given = [width, height, column_gap, row_gap, font_size, pixels_per_inch]

  claim (fails :out_of_range(_, _)) == given.any(value => not 0 <= value <= 1_000_000)

  settings = Settings {
    width: checked(:width, width),
    height: checked(:height, height),
    column_gap: checked(:column_gap, column_gap),
    row_gap: checked(:row_gap, row_gap),
    font_size: checked(:font_size, font_size),
    pixels_per_inch: checked(:pixels_per_inch, pixels_per_inch),
  }

  measure_layout(self, settings)
}

// Returns a new layout in which the placement's cells, on the outermost drawing, have this name. A
// "." empties them. An area that's left with no cells is gone, and so are the drawings inside it.
pub fn Layout.with_name(self, name: Str, placement: Str) -> Layout
    fails PlacementError | ChangeError {
  claim terminates
  claim never panics

  // The cells have the name. The drawing's other cells and its sizes stay as they were.
  claim if succeeds {
    @grid.place(placement) returns cells and is_changed_from(result.grid, @grid, name, cells)
  }

  claim if succeeds { keeps_drawings_of(result, self, none) }

  // It's refused only for a bad placement, a bad name, or a name that would fill no rectangle.
  claim (fails PlacementError(_)) == not (@grid.place(placement) returns _)
  claim if fails ChangeError(error) {
    @grid.place(placement) returns cells and refuses(@grid, name, cells, error)
  }

  with_drawing(self, none, grid_with_name(@grid, name, placement))
}

// The same, on the drawing inside the area at this path.
pub fn Layout.with_name_inside(self, path: Str, name: Str, placement: Str) -> Layout
    fails NoDrawing | PlacementError | ChangeError {
  claim terminates
  claim never panics
  claim if succeeds {
    @nested.get(path) is some(inner)
      and inner.place(placement) returns cells
      and result.nested.get(path) is some(after)
      and is_changed_from(after, inner, name, cells)
  }

  claim if succeeds {
    identical(result.grid, @grid) and keeps_drawings_of(result, self, path)
  }

  claim (fails NoDrawing(_)) == not @nested.has(path)
  claim (fails PlacementError(_))
    == (@nested.get(path) is some(inner) and not (inner.place(placement) returns _))
  claim if fails ChangeError(error) {
    @nested.get(path) is some(inner)
      and inner.place(placement) returns cells
      and refuses(inner, name, cells, error)
  }

  before = @nested.get(path) else fail NoDrawing { path }
  with_drawing(self, path, grid_with_name(before, name, placement))
}

// Fails at the first line that's wrong.
pub fn read_layout(text: Str, max_expansion: Size) -> Layout fails ParseError {
  claim if succeeds { spells(lines_of_words(text), result) }
  claim if fails error { is_true_of_a_drawing(lines_of_words(text), error) }
  claim if succeeds { not hides_a_break(text) }
  claim if fails error { is_fair(lines_of_words(text), error) or hides_a_break(text) }

  lines = lines_of_words(text)
  breaks = breaks_in_comments(text)
  var budget = Budget.new(max_expansion)
  grid = read_drawing(lines, 0, Word { text: "", line: 1, column: 1 }, breaks, edit budget)

  // Reading goes on past an error, since a heading above it may depend on a drawing below it.
  var nested = Map<Text, Grid>(), refused = Set<Text>(), first_error: ParseError? = none
  for at, words in lines {
    invariant first_error is not none or refused.is_empty()
    invariant has_drawings_before(lines, at, nested, refused)
    invariant first_error is not none or are_good_sections_before(lines, at)

    // The error that's waiting already meets this function's claims.
    invariant if first_error is some(error) {
      is_true_of_a_drawing(lines, error) and (is_fair(lines, error) or breaks.size > 0)
    }

    invariant first_error is not none or are_under_headings_from(lines, at, breaks)

    heading = heading_of(words) else continue
    nested[heading.text] = read_nested(lines, at, heading, nested, breaks, edit budget) catch e {
      refused.add(heading.text)
      if first_error is none { first_error = e }
      continue
    }
  }

  for at, words in lines {
    invariant first_error is not none or every line in lines[..at] {
      if heading_of(line) is some(done) { has_area(grid, nested, done.text) }
    }

    heading = heading_of(words) else continue
    if first_error is some(e) and (e.line, e.column) <= (heading.line, heading.column) { break }
    if split_path(heading.text).0 is some(parent) and refused.has(parent) { continue }
    if not has_area(grid, nested, heading.text) {
      proof orphan_is_real(lines, at, heading.text, grid, nested, refused)
      fail error_at(heading, :no_such_area(heading.text))
    }
  }

  if first_error is some(e) { fail e }

  // Every break is in some drawing, and none of those was refused.
  prove if breaks.size > 0 { is_under_a_heading(lines, lines.size, breaks[0].line) }

  layout = Layout { grid, nested }
  proof every_section_is_read(lines, layout, refused)
  layout
}

// Returns a heading without its colon, or none if the line isn't meant as a heading.
fn heading_of(words: Words) -> Word? {
  from words

  Word { ..words[0], text: try words[0].text.strip_suffix(":") }
}

// Returns the lines from `start` up to the next heading.
fn drawing_at(lines: [Words], start: Size) -> [Words] {
  require start <= lines.size

  claim identical(result, lines_from(lines, start))

  rest = lines[start..]
  rest[..rest.find_where(words => heading_of(words) is not none) else rest.size]
}

// Reads the drawing whose heading is `lines[at]`.
fn read_nested(
  lines: [Words],
  at: Size,
  heading: Word,
  nested: Map<Text, Grid>,
  breaks: [ParseError],
  edit budget: Budget,
) -> Grid fails ParseError {
  require at < lines.size
  proved require are_by_line(breaks)
  proved require path_of(lines[at]) == heading.text
  proved require if nested.has(heading.text) {
    lines[..at].any(line => path_of(line) == heading.text)
  }

  claim if succeeds {
    draws(lines_from(lines, at + 1), result)
      and is_well_formed(lines_from(lines, at + 1))
      and lines[at].size == 1
      and is_path(heading.text)
      and not nested.has(heading.text)
      and are_outside(lines, at + 1, heading.line, breaks)
  }

  claim if fails error {
    is_true_of_a_drawing(lines, error) and (is_fair(lines, error) or breaks.size > 0)
  }

  path = heading.text
  if lines[at].size > 1 or not is_path(path) { fail error_at(heading, :bad_heading) }
  if nested.has(path) { fail error_at(heading, :drawn_twice(path)) }
  read_drawing(lines, at + 1, heading, breaks, edit budget)
}

// Reads the drawing that begins at `lines[start]`. Its comments are those from its heading's line
// down to the next heading, and it's refused if one of them has any of the `breaks`.
fn read_drawing(
  lines: [Words],
  start: Size,
  heading: Word,
  breaks: [ParseError],
  edit budget: Budget,
) -> Grid fails ParseError {
  require start <= lines.size
  proved require start == 0 or path_of(lines[start - 1]) is not none
  proved require are_by_line(breaks)

  claim if succeeds {
    draws(lines_from(lines, start), result)
      and is_well_formed(lines_from(lines, start))
      and are_outside(lines, start, heading.line, breaks)
  }

  claim if fails error {
    is_true_of_a_drawing(lines, error) and (is_fair(lines, error) or breaks.size > 0)
  }

  proof refusals_are_fair(lines, start)
  drawing = drawing_at(lines, start)
  next_heading = lines.get(start + drawing.size)
  hidden = breaks.get(breaks.partition_point(each => each.line < heading.line))
  if hidden is some(first) and not (next_heading is some(next) and next[0].line <= first.line) {
    // A mistake before the break comes first. But the comment may be hiding the drawing's rows.
    _ = read_grid(drawing, heading, edit budget) catch e {
      if e.line <= first.line and e.problem is not :no_rows { fail e }
    }

    fail first
  }

  read_grid(drawing, heading, edit budget)
}

pub fn has_area(outermost: Grid, nested: Map<Text, Grid>, path: Str) -> Bool {
  claim if not path.has('.') { result == outermost.areas.has(path) }
  claim every parent, grid in nested {
    every name: Text {
      if path.bytes == parent.bytes + ['.'] + name.bytes and not name.has('.') {
        result == grid.areas.has(name)
      }
    }
  }

  claim if result and path.has('.') {
    any parent, grid in nested {
      any name, _ in grid.areas { path.bytes == parent.bytes + ['.'] + name.bytes }
    }
  }

  (drawing, name) = split_path(path)
  parent = drawing else return outermost.areas.has(name)
  nested.get(parent) is some(grid) and grid.areas.has(name)
}
