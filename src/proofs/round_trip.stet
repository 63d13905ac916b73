// The words that `draw` writes for a grid are a good drawing of that grid.
import ../drawing { are_words_for, is_row_of, is_word_for, is_table_of, ruler_height }
import ../geometry { Cell, is_in_reading_order }
import ../grid { Grid }
import ../meaning {
  cell_words, copies, draws, fills, gives_areas, gives_row_size, gives_size, gives_sizes,
  gives_tracks, has_no_size, height, is_good_line, is_good_word, is_meant_as_size, is_ruler,
  is_well_formed, name_of, path_of, row_lines, stem, width, without_sizes, word_at, writes,
  written_out,
}
import ../names { is_area_name }
import ../sizes { TrackSize }
import ../words { Word, Words, is_one_word, is_plain_word, texts_of }

pub spec fn table_in(lines: [Words]) -> [[[u8]]] { lines.map(line => texts_of(line)) }

// It isn't a heading, and has no counts.
pub spec fn is_bare(line: Words) -> Bool {
  every word in line { is_one_word(word.text) and copies(word) == 1 }
}

pub proof fn table_draws_its_grid(lines: [Words], grid: Grid) {
  require is_table_of(grid, table_in(lines))

  claim draws(lines, grid) and is_well_formed(lines)
  claim every line in lines { is_bare(line) }

  top = ruler_height(grid)
  if top == 1 { ruler_reads_back(lines[0], grid.column_sizes) }
  prove every at in top..lines.size { is_line_for(grid, at - top, lines[at]) } by {
    row_reads_back(lines[at], grid, at - top)
  }

  prove row_lines(lines) == lines[top..] by { each_line_is_one_row(lines, top) }
  prove every cell: Cell {
    (word_at(lines, cell) is some(word) and name_of(word) is not none)
        == (grid.name_at(cell) is not none)
      and (if word_at(lines, cell) is some(word) { name_of(word) == grid.name_at(cell) })
  }
}

spec fn is_line_for(grid: Grid, index: Int, line: Words) -> Bool {
  0 <= index < grid.row_sizes.size
    and is_bare(line)
    and is_good_line(line)
    and not is_ruler(line)
    and height(line) == 1
    and gives_row_size(line, grid.row_sizes[index])
    and cell_words(line).size == grid.column_sizes.size
    and every at, word in cell_words(line) {
      name_of(word) == grid.name_at(Cell { row: index + 1, column: at + 1 })
    }
}

proof fn each_line_is_one_row(lines: [Words], top: Int) {
  require 0 <= top <= lines.size, every at, line in lines { height(line) == Int(at >= top) }
  decreases lines.size

  claim row_lines(lines) == lines[top..]

  if lines.size > 0 {
    each_line_is_one_row(lines[..lines.size - 1], min(top, lines.size - 1))
  }
}

proof fn nothing_repeats(words: [Word]) {
  require every word in words { copies(word) == 1 }

  claim written_out(words) == words
}

proof fn ruler_reads_back(line: Words, sizes: [TrackSize]) {
  require are_words_for(sizes, texts_of(line))

  claim is_bare(line) and is_good_line(line) and is_ruler(line) and gives_sizes(line, sizes)

  prove every at, word in line { is_size_word(word, sizes[at]) }
}

proof fn row_reads_back(line: Words, grid: Grid, index: Int) {
  require is_row_of(grid, index, texts_of(line))

  claim is_line_for(grid, index, line)

  left = line.size - grid.column_sizes.size
  prove 0 <= left <= 1
  if left == 1 { size_reads_back(line[0], grid.row_sizes[index]) }
  cells = line[left..]
  prove every at, word in cells {
    is_cell_word(word, grid.name_at(Cell { row: index + 1, column: at + 1 }))
  } by {
    cell_reads_back(word, grid.name_at(Cell { row: index + 1, column: at + 1 }))
  }

  prove has_no_size(cells) and not is_meant_as_size(line[left])
  prove without_sizes(line) == cells
  nothing_repeats(cells)
}

spec fn is_size_word(word: Word, size: TrackSize) -> Bool {
  is_one_word(word.text)
    and copies(word) == 1
    and is_good_word(word)
    and is_meant_as_size(word)
    and gives_size(word, size)
}

spec fn is_cell_word(word: Word, name: Str?) -> Bool {
  is_one_word(word.text)
    and copies(word) == 1
    and is_good_word(word)
    and not is_meant_as_size(word)
    and name_of(word) == name
}

proof fn size_reads_back(word: Word, size: TrackSize) {
  require is_word_for(size, word.text)

  claim is_size_word(word, size)
}

proof fn cell_reads_back(word: Word, name: Str?) {
  require word.text == (name else "."), if name is some(text) { is_area_name(text) }

  claim is_cell_word(word, name)
}
