// Draws a grid as text, with its columns lined up.
import unicode
import ./grid { Grid }
import ./sizes { TrackSize }
import ./proofs/spacing { is_on_one_line, is_spaces, is_unbroken, is_whole_lines, word_table }
import ./words { between_blanks }

// A longer word sticks out of its column. Otherwise one long name would pad every row of its grid.
const widest_column = 40

// Column sizes go on top and row sizes on the left. An edge whose sizes are all auto is left bare.
pub fn draw_grid(grid: Grid, indent: Str) -> Text {
  has_row_sizes = has_sizes(grid.row_sizes)
  var table = List<List<Text>>()
  if has_sizes(grid.column_sizes) {
    corner: List<Text> = if has_row_sizes { [""] } else { [] }
    table.push(corner + grid.column_sizes.map(size => "{size}"))
  }

  for index, row in grid.picture().rows {
    var words = List<Text>()
    if has_row_sizes { words.push("{grid.row_sizes[index]}") }
    for name in row { words.push(name else ".") }
    table.push(words)
  }

  aligned(table, indent)
}

fn has_sizes(sizes: [TrackSize]) -> Bool { sizes.any(size => size is not :auto) }

fn aligned(table: [List<Text>], indent: Str) -> Text {
  claim is_whole_lines(result)
  claim if is_spaces(indent) and every words in table { is_a_line(words) } {
    word_table(result) == table.map(words => kept(words))
  }

  var widths = List<Int>()
  for index, words in table {
    invariant every done in table[..index] { done.size <= widths.size }
    invariant every width in widths { 0 <= width <= widest_column }

    widths.grow_to(words.size, 0)
    for at, word in words {
      width = unicode.display_width(word)
      if widths[at] < width <= widest_column { widths[at] = width }
    }
  }

  var text = ""
  for index, words in table {
    invariant is_whole_lines(text)
    invariant if is_spaces(indent) and every each in table { is_a_line(each) } {
      word_table(text) == table[..index].map(each => kept(each))
    }

    add_line(edit text, indent, words, widths)
  }

  text
}

fn add_line(edit text: Text, indent: Str, words: [Text], widths: [Int]) {
  require words.size <= widths.size
  proved require is_whole_lines(text) and every width in widths { 0 <= width <= widest_column }

  claim is_whole_lines(text)
  claim if is_spaces(indent) and is_a_line(words) {
    word_table(text) == word_table(old text) + [kept(words)]
  }

  proof spacing.word_is_added([], [], indent)
  spec var line: [u8] = indent.bytes
  text.add(indent)
  for at, word in words {
    invariant text.bytes == old text.bytes + line
    invariant if is_spaces(indent) and is_a_line(words) {
      is_on_one_line(line)
        and between_blanks(line) == kept(words[..at])
        and (at == words.size or line.size == 0 or line[line.size - 1] == ' ')
    }

    is_last = at == words.size - 1
    gap = if is_last { 0 } else { max(widths[at] - unicode.display_width(word), 0) + 2 }
    spaces = " ".repeat(gap)
    proof spacing.word_is_added(line, word, spaces)
    text.add(word)
    text.add(spaces)
    spec line = line + word.bytes + spaces.bytes
  }

  proof spacing.line_is_added(old text, line)
  text.add("\n")
}

spec fn kept(words: [Text]) -> [[u8]] {
  words.map(word => word.bytes).filter(word => word.size > 0)
}

spec fn is_a_line(words: [Text]) -> Bool {
  kept(words).size > 0 and every word in words { is_unbroken(word) }
}
