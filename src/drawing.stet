// Draws a grid as text, with its columns lined up.
import unicode
import ./grid { Grid }
import ./sizes { TrackSize }

// A longer word sticks out of its column. Otherwise one long name would pad every row of its grid.
const widest_column = 40

// Column sizes go on top and row sizes on the left. An edge whose sizes are all auto is left bare.
pub fn draw_grid(grid: Grid, indent: Str) -> Text {
  has_row_sizes = has_sizes(grid.row_sizes)
  var table = List<List<Text>>()
  if has_sizes(grid.column_sizes) {
    corner: List<Text> = if has_row_sizes { [""] } else { [] }
    table.push(corner + grid.column_sizes.map(size => "{size}"))
  }

  for index, row in grid.picture().rows {
    var words = List<Text>()
    if has_row_sizes { words.push("{grid.row_sizes[index]}") }
    for name in row { words.push(name else ".") }
    table.push(words)
  }

  aligned(table, indent)
}

fn has_sizes(sizes: [TrackSize]) -> Bool { sizes.any(size => size is not :auto) }

fn aligned(table: [List<Text>], indent: Str) -> Text {
  var widths = List<Int>()
  for index, words in table {
    invariant every done in table[..index] { done.size <= widths.size }

    widths.grow_to(words.size, 0)
    for at, word in words {
      width = unicode.display_width(word)
      if widths[at] < width <= widest_column { widths[at] = width }
    }
  }

  var text = ""
  for words in table {
    text.add(indent)
    for at, word in words {
      is_last = at == words.size - 1
      text.add(if is_last { word } else { unicode.pad_end(word, widths[at]) + "  " })
    }

    text.add("\n")
  }

  text
}
