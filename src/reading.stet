// Reads the lines of one drawing into a Grid.
import ./grid { Grid, grid_of }
import ./problems { Mismatch, ParseError, error_at }
import ./shapes { Picture }
import ./sizes { TrackSize, looks_like_size, parse_size }
import ./words { Word, is_dots, is_name }

// A line of cells. `words` leaves out the row's size.
type Row { size: TrackSize, words: [Word], cells: List<Str?> }

// A line that has only sizes.
type Ruler { start: Word, sizes: List<TrackSize> }

// A drawing with no rows is reported at `start`.
pub fn read_grid(lines: [List<Word>], start: Word) -> Grid fails ParseError {
  var rows = List<Row>(), ruler: Ruler? = none
  for index, words in lines {
    if words.all(word => looks_like_size(word.text)) {
      is_on_edge = index == 0 or index == lines.size - 1
      if ruler is not none or not is_on_edge { fail error_at(words[0], :misplaced_column_sizes) }
      ruler = Ruler { start: words[0], sizes: words.map(read_size) }
    } else {
      row = read_row(words)
      if rows.first() is some(first) and row.cells.size != first.cells.size {
        cells = Mismatch { expected: first.cells.size, found: row.cells.size }
        fail error_at(words[0], :uneven_row(cells))
      }

      rows.push(row)
    }
  }

  first = rows.first() else fail error_at(start, :no_rows)
  assemble(rows, column_sizes(ruler, first.cells.size))
}

fn read_row(line: [Word]) -> Row fails ParseError {
  last = line.size - 1
  (size, words) = if looks_like_size(line[0].text) {
    (read_size(line[0]), line[1..])
  } else if looks_like_size(line[last].text) {
    (read_size(line[last]), line[..last])
  } else {
    (TrackSize.auto, line)
  }

  var cells = List<Str?>()
  for word in words { cells.push(read_cell(word)) }
  Row { size, words, cells }
}

fn read_size(word: Word) -> TrackSize fails ParseError {
  parse_size(word.text) else fail error_at(word, :bad_size(word.text))
}

fn read_cell(word: Word) -> Str? fails ParseError {
  if is_dots(word.text) { return none }
  if parse_size(word.text) is not none { fail error_at(word, :misplaced_size(word.text)) }
  if not is_name(word.text) { fail error_at(word, :bad_name(word.text)) }
  word.text
}

fn column_sizes(ruler: Ruler?, columns: Size) -> List<TrackSize> fails ParseError {
  given = ruler else return List.filled(columns, TrackSize.auto)
  if given.sizes.size != columns {
    sizes = Mismatch { expected: columns, found: given.sizes.size }
    fail error_at(given.start, :uneven_column_sizes(sizes))
  }

  given.sizes
}

fn assemble(rows: [Row], take column_sizes: List<TrackSize>) -> Grid fails ParseError {
  picture = Picture { rows: rows.map(row => row.cells) }
  grid_of(picture, rows.map(row => row.size), column_sizes) catch flaw {
    fail error_at(rows[flaw.cell.row - 1].words[flaw.cell.column - 1], :not_a_rectangle(flaw))
  }
}
