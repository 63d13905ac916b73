// Draws a grid as text, with its columns lined up.
part proofs/drawing

import unicode
import ./geometry { Cell }
import ./grid { Grid }
import ./sizes { TrackSize }
import ./proofs/spacing { is_on_one_line, is_spaces, is_unbroken, is_whole_lines, word_table }
import ./words { between_blanks, is_one_word }

// A longer word sticks out of its column. Otherwise one long name would pad every row of its grid.
const widest_column = 40

pub fn draw_grid(grid: Grid, indent: Str) -> Text {
  claim is_whole_lines(result)
  claim if is_spaces(indent) and sizes_read_back(grid) {
    is_table_of(grid, word_table(result)) and not result.has('#')
  }

  aligned(table_of(grid), indent)
}

// Column sizes go on top and row sizes on the left. An edge whose sizes are all auto is left bare.
fn table_of(grid: Grid) -> List<List<Text>> {
  claim if sizes_read_back(grid) {
    (every words in result { is_a_line(words) })
      and is_table_of(grid, result.map(words => kept(words)))
  }

  has_row_sizes = has_sizes(grid.row_sizes)
  var table = List<List<Text>>()
  if has_sizes(grid.column_sizes) {
    corner: List<Text> = if has_row_sizes { [""] } else { [] }
    words = size_words(grid.column_sizes)
    proof all_are_kept(words)
    prove kept(corner + words) == kept(words)
    table.push(corner + words)
  }

  spec top = table.size
  picture = grid.picture()
  for index, row in picture.rows {
    invariant table.size == top + index
    invariant if sizes_read_back(grid) {
      (every words in table { is_a_line(words) })
        and (top == 0 or are_words_for(grid.column_sizes, kept(table[0])))
        and every at in 0..index { is_row_of(grid, at, kept(table[top + at])) }
    }

    table.push(row_words(grid, index, row, has_row_sizes))
  }

  table
}

fn size_words(sizes: [TrackSize]) -> List<Text> {
  claim if every size in sizes { size.reads_back() } {
    result.size == sizes.size and every at, word in result { sizes[at].is_read_from(word) }
  }

  sizes.map(size => size.word())
}

fn row_words(grid: Grid, index: Size, row: [Str?], has_size: Bool) -> List<Text> {
  require index < grid.row_sizes.size
  proved require has_size == has_sizes(grid.row_sizes) and row.size == grid.column_sizes.size
  proved require every at, name in row {
    name == grid.name_at(Cell { row: index + 1, column: at + 1 })
  }

  claim if sizes_read_back(grid) { is_a_line(result) and is_row_of(grid, index, kept(result)) }

  var words = List<Text>()
  if has_size { words.push(grid.row_sizes[index].word()) }
  spec left = words.size
  for at, name in row {
    invariant words.size == left + at
    invariant every done in 0..at { words[left + done] == (row[done] else ".") }
    invariant if sizes_read_back(grid) {
      (every word in words { is_one_word(word) })
        and (left == 0 or grid.row_sizes[index].is_read_from(words[0]))
    }

    words.push(name else ".")
  }

  proof all_are_kept(words)
  words
}

fn has_sizes(sizes: [TrackSize]) -> Bool { sizes.any(size => size is not :auto) }

fn aligned(table: [List<Text>], indent: Str) -> Text {
  claim is_whole_lines(result)
  claim if is_spaces(indent) and every words in table { is_a_line(words) } {
    word_table(result) == table.map(words => kept(words)) and not result.has('#')
  }

  var widths = List<Int>()
  for words in table {
    widths.grow_to(words.size, 0)
    for at, word in words {
      width = unicode.display_width(word)
      if widths[at] < width <= widest_column { widths[at] = width }
    }
  }

  var text = ""
  for index, words in table {
    invariant if is_spaces(indent) and every each in table { is_a_line(each) } {
      word_table(text) == table[..index].map(each => kept(each)) and not text.has('#')
    }

    add_line(edit text, indent, words, widths)
  }

  text
}

fn add_line(edit text: Text, indent: Str, words: [Text], widths: [Int]) {
  require words.size <= widths.size
  proved require is_whole_lines(text) and every width in widths { 0 <= width <= widest_column }

  claim is_whole_lines(text)
  claim if is_spaces(indent) and is_a_line(words) {
    word_table(text) == word_table(old text) + [kept(words)]
      and text.has('#') == (old text).has('#')
  }

  proof spacing.word_is_added([], [], indent)
  spec var line: [u8] = indent.bytes
  text.add(indent)
  for at, word in words {
    invariant text.bytes == old text.bytes + line
    invariant if is_spaces(indent) and is_a_line(words) {
      is_on_one_line(line)
        and between_blanks(line) == kept(words[..at])
        and (at == words.size or line.size == 0 or line[line.size - 1] == ' ')
    }

    is_last = at == words.size - 1
    gap = if is_last { 0 } else { max(widths[at] - unicode.display_width(word), 0) + 2 }
    spaces = " ".repeat(gap)
    proof spacing.word_is_added(line, word, spaces)
    text.add(word)
    text.add(spaces)
    spec line = line + word.bytes + spaces.bytes
  }

  proof spacing.line_is_added(old text, line)
  text.add("\n")
}
