// The text that `draw` writes for a layout spells that layout, and no other.
part of layout

pub spec fn Layout.sizes_read_back(self) -> Bool {
  sizes_read_back(@grid) and every _, grid in @nested { sizes_read_back(grid) }
}

// Any words that the text splits into spell the layout, and have no counts. It has no comments.
pub spec fn Layout.is_drawn_as(self, text: [u8]) -> Bool {
  opaque

  not text.starts_with("\u{feff}") and not text.has('#') and every lines: List<Words> {
    if table_in(lines) == word_table(text) { spells(lines, self) and has_no_counts(lines) }
  }
}

spec fn has_no_counts(lines: [Words]) -> Bool {
  every line in lines {
    every word in line { copies(word) == 1 }
  }
}

// The table has the outermost grid, and then a heading and a grid for each of these paths.
spec fn Layout.is_written_in(self, table: [[[u8]]], paths: [Text]) -> Bool {
  decreases paths.size

  path = paths.last() else return is_table_of(@grid, table)
  grid = @nested.get(path) else return false
  start = table.size - ruler_height(grid) - grid.row_sizes.size
  start >= 1
    and table[start - 1] == [path.bytes + [':']]
    and is_table_of(grid, table[start..])
    and not paths[..paths.size - 1].has(path)
    and @is_written_in(table[..start - 1], paths[..paths.size - 1])
}

proof fn heading_is_unbroken(path: Str) {
  require is_path(path)

  claim is_unbroken(path) and not path.has('*')

  parts_keep_bytes(path)
}

proof fn parts_keep_bytes(text: [u8]) {
  require every part in text.parts('.') { is_one_word(part) }
  decreases text.size

  claim is_unbroken(text) and not text.has('*')

  if text.find('.') is some(at) { parts_keep_bytes(text[at + 1..]) }
}

proof fn section_is_added(layout: Layout, paths: [Text], text: [u8], path: Text, drawing: [u8]) {
  require is_whole_lines(text), layout.is_written_in(word_table(text), paths), not paths.has(path)
  require layout.nested.get(path) is some(grid) and is_table_of(grid, word_table(drawing))

  claim layout.is_written_in(
    word_table(text + ['\n'] + path.bytes + [':', '\n'] + drawing),
    paths + [path],
  )

  claim not path.has('#')

  heading = path.bytes + [':']
  heading_is_unbroken(path)
  spacing.line_is_added(text, [])
  spacing.word_is_added([], heading, [])
  spacing.line_is_added(text + ['\n'], heading)
  above = text + ['\n'] + heading + ['\n']
  prove word_table(above) == word_table(text) + [[heading]]
  spacing.lines_join(above, drawing)
}

spec fn is_good_drawing(lines: [Words], grid: Grid) -> Bool {
  draws(lines, grid) and is_well_formed(lines)
}

// As `spells`, for just some of a layout's nested grids.
spec fn spells_some(lines: [Words], layout: Layout, paths: [Text]) -> Bool {
  is_good_drawing(lines_from(lines, 0), layout.grid)
    and (every at, line in lines {
      if path_of(line) is some(path) {
        line.size == 1
          and paths.has(path)
          and layout.nested.get(path) is some(grid)
          and is_good_drawing(lines_from(lines, at + 1), grid)
          and every earlier in lines[..at] { path_of(earlier) != path }
      }
    })
    and every path in paths { lines.any(line => path_of(line) == path) }
}

proof fn sections_read_back(lines: [Words], layout: Layout, paths: [Text]) {
  require layout.is_written_in(table_in(lines), paths)
  decreases paths.size

  claim spells_some(lines, layout, paths) and has_no_counts(lines)

  if paths.last() is some(path) and layout.nested.get(path) is some(grid) {
    start = lines.size - ruler_height(grid) - grid.row_sizes.size
    above = lines[..start - 1]
    sections_read_back(above, layout, paths[..paths.size - 1])
    table_draws_its_grid(lines[start..], grid)
    heading_is_unbroken(path)
    prove lines[start - 1].size == 1 and lines[start - 1][0].text.bytes == path.bytes + [':']
    prove path_of(lines[start - 1]) == path and copies(lines[start - 1][0]) == 1
    prove every line in lines[start..] { path_of(line) is none }
  } else {
    table_draws_its_grid(lines, layout.grid)
  }
}

// So the text doesn't begin with a byte order mark, which `parse` would drop.
proof fn first_word_has_no_mark(layout: Layout, table: [[[u8]]], paths: [Text]) {
  require layout.is_written_in(table, paths)
  decreases paths.size

  claim table.size >= 1 and table[0].size >= 1 and is_one_word(table[0][0])

  if paths.last() is some(path) and layout.nested.get(path) is some(grid) {
    start = table.size - ruler_height(grid) - grid.row_sizes.size
    first_word_has_no_mark(layout, table[..start - 1], paths[..paths.size - 1])
  }
}

pub proof fn text_is_complete(layout: Layout, text: [u8], paths: [Text]) {
  require layout.is_written_in(word_table(text), paths), not text.has('#')
  require every path, _ in layout.nested { paths.has(path) }

  claim layout.is_drawn_as(text)

  first_word_has_no_mark(layout, word_table(text), paths)
  spacing.mark_is_in_first_word(text)
  prove every lines: List<Words> {
    if table_in(lines) == word_table(text) { spells(lines, layout) and has_no_counts(lines) }
  } by {
    sections_read_back(lines, layout, paths)
  }
}

// `parse` has no fair reason to refuse a text that was drawn.
pub proof fn drawn_text_is_read(layout: Layout, text: Str, lines: List<Words>) {
  require layout.is_drawn_as(text)
  require table_in(lines)
    == lines_in(unmarked(text)).map(line => words_in(line)).filter(words => words.size > 0)

  claim spells(lines, layout)
  claim every error: ParseError { not is_fair(lines, error) }
  claim not hides_a_break(text)

  spacing.no_line_has_hash(text)
}

// The layout that has just this grid.
pub spec fn holding(grid: Grid) -> Layout { Layout { grid, nested: Map() } }
