// Why a layout that's drawn and parsed again is the same layout. gridareas.stet states that, and
// puts these steps together:
//
// 1. `draw` claims that its text splits into a table of words for each grid, under its heading. It
//    uses spacing.stet for that.
// 2. Each table is a good drawing of its grid (`table_draws_its_grid`).
// 3. So the whole text spells the layout (`text_is_complete`), and `parse` has no fair reason to
//    refuse it (`drawn_text_is_read`).
// 4. What `parse` returns is spelled by the same words, so it's equal (one_meaning.stet).
import ../comments { hides_a_break }
import ../drawing { are_words_for, is_row_of, is_table_of, is_word_for, ruler_height }
import ../geometry { Cell }
import ../grid { Grid }
import ../layout { Layout }
import ../meaning {
  cell_words, copies, draws, gives_row_size, gives_size, gives_sizes, has_no_size, height, is_fair,
  is_good_line, is_good_word, is_meant_as_size, is_ruler, is_well_formed, lines_from, name_of,
  path_of, row_lines, spells, without_sizes, word_at, written_out,
}
import ../names { is_area_name }
import ../paths { is_path }
import ../problems { ParseError }
import ../sizes { TrackSize }
import ../words { Word, Words, is_one_word, lines_in, texts_of, unmarked, words_in }
import ./spacing { is_unbroken, is_whole_lines, word_table }

// One grid.

pub spec fn table_in(lines: [Words]) -> [[[u8]]] { lines.map(line => texts_of(line)) }

// It isn't a heading, and has no counts.
spec fn is_bare(line: Words) -> Bool {
  every word in line { is_one_word(word.text) and copies(word) == 1 }
}

proof fn table_draws_its_grid(lines: [Words], grid: Grid) {
  require is_table_of(grid, table_in(lines))

  claim draws(lines, grid) and is_well_formed(lines)
  claim every line in lines { is_bare(line) }

  top = ruler_height(grid)
  if top == 1 { ruler_reads_back(lines[0], grid.column_sizes) }
  prove every at in top..lines.size { is_line_for(grid, at - top, lines[at]) } by {
    row_reads_back(lines[at], grid, at - top)
  }

  prove row_lines(lines) == lines[top..] by { each_line_is_one_row(lines, top) }
  prove every cell: Cell {
    (word_at(lines, cell) is some(word) and name_of(word) is not none)
        == (grid.name_at(cell) is not none)
      and (if word_at(lines, cell) is some(word) { name_of(word) == grid.name_at(cell) })
  }
}

spec fn is_line_for(grid: Grid, index: Int, line: Words) -> Bool {
  0 <= index < grid.row_sizes.size
    and is_bare(line)
    and is_good_line(line)
    and not is_ruler(line)
    and height(line) == 1
    and gives_row_size(line, grid.row_sizes[index])
    and cell_words(line).size == grid.column_sizes.size
    and every at, word in cell_words(line) {
      name_of(word) == grid.name_at(Cell { row: index + 1, column: at + 1 })
    }
}

proof fn each_line_is_one_row(lines: [Words], top: Int) {
  require 0 <= top <= lines.size, every at, line in lines { height(line) == Int(at >= top) }
  decreases lines.size

  claim row_lines(lines) == lines[top..]

  if lines.size > 0 {
    each_line_is_one_row(lines[..lines.size - 1], min(top, lines.size - 1))
  }
}

proof fn nothing_repeats(words: [Word]) {
  require every word in words { copies(word) == 1 }

  claim written_out(words) == words
}

proof fn ruler_reads_back(line: Words, sizes: [TrackSize]) {
  require are_words_for(sizes, texts_of(line))

  claim is_bare(line) and is_good_line(line) and is_ruler(line) and gives_sizes(line, sizes)

  prove every at, word in line { is_size_word(word, sizes[at]) }
}

proof fn row_reads_back(line: Words, grid: Grid, index: Int) {
  require is_row_of(grid, index, texts_of(line))

  claim is_line_for(grid, index, line)

  left = line.size - grid.column_sizes.size
  prove 0 <= left <= 1
  if left == 1 { size_reads_back(line[0], grid.row_sizes[index]) }
  cells = line[left..]
  prove every at, word in cells {
    is_cell_word(word, grid.name_at(Cell { row: index + 1, column: at + 1 }))
  } by {
    cell_reads_back(word, grid.name_at(Cell { row: index + 1, column: at + 1 }))
  }

  prove has_no_size(cells) and not is_meant_as_size(line[left])
  prove without_sizes(line) == cells
  nothing_repeats(cells)
}

spec fn is_size_word(word: Word, size: TrackSize) -> Bool {
  is_one_word(word.text)
    and copies(word) == 1
    and is_good_word(word)
    and is_meant_as_size(word)
    and gives_size(word, size)
}

spec fn is_cell_word(word: Word, name: Str?) -> Bool {
  is_one_word(word.text)
    and copies(word) == 1
    and is_good_word(word)
    and not is_meant_as_size(word)
    and name_of(word) == name
}

proof fn size_reads_back(word: Word, size: TrackSize) {
  require is_word_for(size, word.text)

  claim is_size_word(word, size)
}

proof fn cell_reads_back(word: Word, name: Str?) {
  require word.text == (name else "."), if name is some(text) { is_area_name(text) }

  claim is_cell_word(word, name)
}

// A whole layout.

pub spec fn has_no_counts(lines: [Words]) -> Bool {
  every line in lines {
    every word in line { copies(word) == 1 }
  }
}

// The table has the outermost grid, and then a heading and a grid for each of these paths.
pub spec fn is_written_in(layout: Layout, table: [[[u8]]], paths: [Text]) -> Bool {
  decreases paths.size

  path = paths.last() else return is_table_of(layout.grid, table)
  grid = layout.nested.get(path) else return false
  start = table.size - ruler_height(grid) - grid.row_sizes.size
  start >= 1
    and table[start - 1] == [path.bytes + [':']]
    and is_table_of(grid, table[start..])
    and not paths[..paths.size - 1].has(path)
    and is_written_in(layout, table[..start - 1], paths[..paths.size - 1])
}

pub proof fn heading_is_unbroken(path: Str) {
  require is_path(path)

  claim is_unbroken(path) and not path.has('*')

  parts_keep_bytes(path)
}

proof fn parts_keep_bytes(text: [u8]) {
  require every part in text.parts('.') { is_one_word(part) }
  decreases text.size

  claim is_unbroken(text) and not text.has('*')

  if text.find('.') is some(at) { parts_keep_bytes(text[at + 1..]) }
}

pub proof fn section_is_added(
  layout: Layout,
  paths: [Text],
  text: [u8],
  path: Text,
  drawing: [u8],
) {
  require is_whole_lines(text), is_written_in(layout, word_table(text), paths), not paths.has(path)
  require layout.nested.get(path) is some(grid) and is_table_of(grid, word_table(drawing))

  claim is_written_in(
    layout,
    word_table(text + ['\n'] + path.bytes + [':', '\n'] + drawing),
    paths + [path],
  )

  claim not path.has('#')

  heading = path.bytes + [':']
  heading_is_unbroken(path)
  spacing.line_is_added(text, [])
  spacing.word_is_added([], heading, [])
  spacing.line_is_added(text + ['\n'], heading)
  above = text + ['\n'] + heading + ['\n']
  prove word_table(above) == word_table(text) + [[heading]]
  spacing.lines_join(above, drawing)
}

spec fn is_good_drawing(lines: [Words], grid: Grid) -> Bool {
  draws(lines, grid) and is_well_formed(lines)
}

// As `spells`, for just some of a layout's nested grids.
spec fn spells_some(lines: [Words], layout: Layout, paths: [Text]) -> Bool {
  is_good_drawing(lines_from(lines, 0), layout.grid)
    and (every at, line in lines {
      if path_of(line) is some(path) {
        line.size == 1
          and paths.has(path)
          and layout.nested.get(path) is some(grid)
          and is_good_drawing(lines_from(lines, at + 1), grid)
          and every earlier in lines[..at] { path_of(earlier) != path }
      }
    })
    and every path in paths { lines.any(line => path_of(line) == path) }
}

proof fn sections_read_back(lines: [Words], layout: Layout, paths: [Text]) {
  require is_written_in(layout, table_in(lines), paths)
  decreases paths.size

  claim spells_some(lines, layout, paths) and has_no_counts(lines)

  if paths.last() is some(path) and layout.nested.get(path) is some(grid) {
    start = lines.size - ruler_height(grid) - grid.row_sizes.size
    above = lines[..start - 1]
    sections_read_back(above, layout, paths[..paths.size - 1])
    table_draws_its_grid(lines[start..], grid)
    heading_is_unbroken(path)
    prove lines[start - 1].size == 1 and lines[start - 1][0].text.bytes == path.bytes + [':']
    prove path_of(lines[start - 1]) == path and copies(lines[start - 1][0]) == 1
    prove every line in lines[start..] { path_of(line) is none }
  } else {
    table_draws_its_grid(lines, layout.grid)
  }
}

// So the text doesn't begin with a byte order mark, which `parse` would drop.
proof fn first_word_has_no_mark(layout: Layout, table: [[[u8]]], paths: [Text]) {
  require is_written_in(layout, table, paths)
  decreases paths.size

  claim table.size >= 1 and table[0].size >= 1 and is_one_word(table[0][0])

  if paths.last() is some(path) and layout.nested.get(path) is some(grid) {
    start = table.size - ruler_height(grid) - grid.row_sizes.size
    first_word_has_no_mark(layout, table[..start - 1], paths[..paths.size - 1])
  }
}

pub proof fn text_is_complete(layout: Layout, text: [u8], paths: [Text]) {
  require is_written_in(layout, word_table(text), paths), not text.has('#')
  require every path, _ in layout.nested { paths.has(path) }

  claim layout.is_drawn_as(text)

  first_word_has_no_mark(layout, word_table(text), paths)
  spacing.mark_is_in_first_word(text)
  prove every lines: List<Words> {
    if table_in(lines) == word_table(text) { spells(lines, layout) and has_no_counts(lines) }
  } by {
    sections_read_back(lines, layout, paths)
  }
}

// `parse` has no fair reason to refuse a text that was drawn.
pub proof fn drawn_text_is_read(layout: Layout, text: Str, lines: List<Words>) {
  require layout.is_drawn_as(text)
  require table_in(lines)
    == lines_in(unmarked(text)).map(line => words_in(line)).filter(words => words.size > 0)

  claim spells(lines, layout)
  claim every error: ParseError { not is_fair(lines, error) }
  claim not hides_a_break(text)

  spacing.no_line_has_hash(text)
}
