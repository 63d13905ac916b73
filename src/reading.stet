// Reads the lines of one drawing into a Grid.
import ./geometry { Cell }
import ./grid { Grid, grid_of }
import ./problems { Mismatch, ParseError, error_at }
import ./repeats { Budget, Run, find_run, read_run }
import ./shapes { Picture }
import ./sizes { TrackSize, looks_like_size, parse_size }
import ./words { Word, Words, is_dots, is_name }

// A line of cells, which stands for `count` rows. `runs` leaves out the row's size.
type Row { size: TrackSize, count: Size, runs: List<Run>, cells: List<Str?> } where count >= 1

// A line that has only sizes.
type Ruler { start: Word, sizes: List<TrackSize> }

// A drawing with no rows is reported at `start`.
pub fn read_grid(lines: [Words], start: Word, edit budget: Budget) -> Grid fails ParseError {
  var rows = List<Row>(), ruler: Ruler? = none
  for index, words in lines {
    invariant every row in rows { 1 <= row.cells.size == rows[0].cells.size }

    runs = words.map(read_run)
    if runs.all(is_size) {
      is_on_edge = index == 0 or index == lines.size - 1
      if ruler is not none or not is_on_edge { fail error_at(words[0], :misplaced_column_sizes) }
      var sizes = List<TrackSize>()
      for run in runs { budget.expand(run, read_size(run.word), edit sizes) }
      ruler = Ruler { start: words[0], sizes }
    } else {
      row = read_row(runs, edit budget)
      if rows.first() is some(first) and row.cells.size != first.cells.size {
        cells = Mismatch { expected: first.cells.size, found: row.cells.size }
        fail error_at(words[0], :uneven_row(cells))
      }

      rows.push(row)
    }
  }

  first = rows.first() else fail error_at(start, :no_rows)
  assemble(rows, column_sizes(ruler, first.cells.size))
}

fn is_size(run: Run) -> Bool { looks_like_size(run.word.text) }

fn read_row(take runs: List<Run>, edit budget: Budget) -> Row fails ParseError {
  require not runs.all(is_size)

  claim if succeeds { result.cells.size >= 1 }

  edge: Run? = if is_size(runs[0]) {
    runs.remove(0)
  } else if is_size(runs[runs.size - 1]) {
    runs.pop()
  } else {
    none
  }

  size = if edge is some(run) { read_size(run.word) } else { TrackSize.auto }
  var cells = List<Str?>()
  for run in runs { budget.expand(run, read_cell(run.word), edit cells) }

  // A count on the row's size repeats the whole row.
  if edge is some(copies) {
    budget.spend(copies, copies.bytes_each())
    for run in runs { budget.spend(copies, i128(run.count) * run.bytes_each()) }
  }

  Row { size, count: edge?.count else 1, runs, cells }
}

fn read_size(word: Word) -> TrackSize fails ParseError {
  parse_size(word.text) else fail error_at(word, :bad_size(word.text))
}

fn read_cell(word: Word) -> Str? fails ParseError {
  if is_dots(word.text) { return none }
  if parse_size(word.text) is not none { fail error_at(word, :misplaced_size(word.text)) }
  if not is_name(word.text) { fail error_at(word, :bad_name(word.text)) }
  word.text
}

fn column_sizes(ruler: Ruler?, columns: Size) -> List<TrackSize> fails ParseError {
  given = ruler else return List.filled(columns, TrackSize.auto)
  if given.sizes.size != columns {
    sizes = Mismatch { expected: columns, found: given.sizes.size }
    fail error_at(given.start, :uneven_column_sizes(sizes))
  }

  given.sizes
}

fn assemble(rows: [Row], take column_sizes: List<TrackSize>) -> Grid fails ParseError {
  proved require rows.size >= 1 and column_sizes.size >= 1
  proved require every row in rows { row.cells.size == column_sizes.size }

  var picture = Picture { rows: [] }, row_sizes = List<TrackSize>()
  for row in rows {
    picture.rows.grow_by(row.count, row.cells)
    row_sizes.grow_by(row.count, row.size)
  }

  grid_of(picture, row_sizes, column_sizes) catch flaw {
    word = word_for(rows, flaw.cell) else panic("a flaw's cell is in the picture")
    fail error_at(word, :not_a_rectangle(flaw))
  }
}

// Returns the word that a cell came from.
fn word_for(rows: [Row], cell: Cell) -> Word? {
  row = rows[try find_run(rows.map(each => each.count), cell.row)]
  row.runs[try find_run(row.runs.map(run => run.count), cell.column)].word
}
