// Reads the lines of one drawing into a Grid.
import ./geometry { Cell }
import ./grid { Grid, grid_of, has_area_names }
import ./problems { Mismatch, ParseError, error_at }
import ./repeats { Budget, Run, find_run, read_run }
import ./shapes { Flaw, Picture, find_areas }
import ./sizes { TrackSize, looks_like_size, parse_size }
import ./words { Word, Words, is_area_name, is_dots, is_name }

// A line of cells, which stands for `count` rows. `runs` leaves out the row's size.
type Row { size: TrackSize = :auto, count: Size = 1, runs: List<Run>, cells: List<Str?> }
  where count >= 1 and cells.size >= 1
  claim has_area_names(@cells) and @size.can_be_written()

// A line that has only sizes.
type Ruler { start: Word, sizes: List<TrackSize> }
  claim every size in @sizes { size.can_be_written() }

// The lines of a drawing that have been read so far. They agree on how many columns there are.
type Draft { rows: List<Row> = [], ruler: Ruler? = none }
  claim every row in @rows { row.cells.size == @rows[0].cells.size }
  claim every row in @rows {
    if @ruler is some(ruler) { ruler.sizes.size == row.cells.size }
  }

// Fails at the first line that's wrong. A drawing with no rows is reported at `start`.
pub fn read_grid(lines: [Words], start: Word, edit budget: Budget) -> Grid fails ParseError {
  claim terminates

  var draft = Draft {}
  for index, words in lines {
    is_on_edge = index == 0 or index == lines.size - 1
    draft.read_line(words, is_on_edge, edit budget) catch e {
      // Shapes haven't been checked yet, and a flaw in the rows above this line comes first.
      _ = find_areas(picture_of(draft.rows)) catch flaw { fail flaw_error(draft.rows, flaw) }
      fail e
    }
  }

  if draft.rows.is_empty() { fail error_at(start, :no_rows) }
  draft.grid()
}

// A line that's refused isn't added.
fn Draft.read_line(edit self, words: Words, is_on_edge: Bool, edit budget: Budget)
    fails ParseError {
  from words

  if words.all(is_size) {
    if @ruler is not none or not is_on_edge { fail error_at(words[0], :misplaced_column_sizes) }
    ruler = read_ruler(words, edit budget)
    if @rows.first() is some(first) { ruler.check_fits(first) }
    @ruler = ruler
  } else {
    row = read_row(words, edit budget)
    if @rows.first() is some(first) and row.cells.size != first.cells.size {
      cells = Mismatch { expected: first.cells.size, found: row.cells.size }
      fail error_at(words[0], :uneven_row(cells))
    }

    if @ruler is some(ruler) { ruler.check_fits(row) }
    @rows.push(row)
  }
}

fn Draft.grid(self) -> Grid fails ParseError {
  require @rows.size >= 1

  var row_sizes = List<TrackSize>()
  for at, row in @rows {
    invariant row_sizes.size == @rows[..at].sum(each => each.count)

    row_sizes.grow_by(row.count, row.size)
  }

  column_sizes = @ruler?.sizes else List.filled(@rows[0].cells.size, TrackSize.auto)
  grid_of(picture_of(@rows), row_sizes, column_sizes) catch flaw { fail flaw_error(@rows, flaw) }
}

fn is_size(word: Word) -> Bool { looks_like_size(word.text.cut('*').0) }

fn read_ruler(words: Words, edit budget: Budget) -> Ruler fails ParseError {
  from words

  var sizes = List<TrackSize>()
  for word in words {
    run = read_run(word)
    budget.expand(run, read_size(run.word), edit sizes)
  }

  Ruler { start: words[0], sizes }
}

fn Ruler.check_fits(self, row: Row) fails ParseError {
  if @sizes.size != row.cells.size {
    sizes = Mismatch { expected: row.cells.size, found: @sizes.size }
    fail error_at(@start, :uneven_column_sizes(sizes))
  }
}

// Reads the words from left to right, so that the first bad one is reported.
fn read_row(words: Words, edit budget: Budget) -> Row fails ParseError {
  from words

  require not words.all(is_size)

  last = words.size - 1
  if is_size(words[0]) {
    edge = read_run(words[0])
    size = read_size(edge.word)
    read_cells(words[1..], edit budget).sized(size, edge, edit budget)
  } else if is_size(words[last]) {
    row = read_cells(words[..last], edit budget)
    edge = read_run(words[last])
    row.sized(read_size(edge.word), edge, edit budget)
  } else {
    read_cells(words, edit budget)
  }
}

fn read_cells(words: [Word], edit budget: Budget) -> Row fails ParseError {
  from words

  require words.size >= 1

  var runs = List<Run>(), cells = List<Str?>()
  for word in words {
    run = read_run(word)
    budget.expand(run, read_cell(run.word), edit cells)
    runs.push(run)
  }

  Row { runs, cells }
}

// A count on the row's size repeats the whole row.
fn Row.sized(take self, size: TrackSize, edge: Run, edit budget: Budget) -> Row fails ParseError {
  proved require size.can_be_written()

  budget.spend(edge, edge.bytes_each())
  for run in @runs { budget.spend(edge, i128(run.count) * run.bytes_each()) }
  Row { ..self, size, count: edge.count }
}

fn read_size(word: Word) -> TrackSize fails ParseError {
  parse_size(word.text) else fail error_at(word, :bad_size(word.text))
}

fn read_cell(word: Word) -> Str? fails ParseError {
  // Every name that a grid can have is read as itself, and nothing else is read as a name.
  claim if is_area_name(word.text) { succeeds and result == word.text }
  claim if succeeds and result is some(name) { name == word.text and is_area_name(name) }

  if is_dots(word.text) { return none }
  if parse_size(word.text) is not none { fail error_at(word, :misplaced_size(word.text)) }
  if not is_name(word.text) { fail error_at(word, :bad_name(word.text)) }
  word.text
}

fn picture_of(rows: [Row]) -> Picture {
  claim result.rows.size == rows.sum(row => row.count)
  claim every cells in result.rows { rows.any(row => row.cells == cells) }

  var picture = Picture { rows: [] }
  for row in rows { picture.rows.grow_by(row.count, row.cells) }
  picture
}

fn flaw_error(rows: [Row], take flaw: Flaw) -> ParseError {
  word = word_for(rows, flaw.cell) else panic("a flaw's cell is in the picture")
  error_at(word, :not_a_rectangle(flaw))
}

// Returns the word that a cell came from.
fn word_for(rows: [Row], cell: Cell) -> Word? {
  row = rows[try find_run(rows.map(each => each.count), cell.row)]
  row.runs[try find_run(row.runs.map(run => run.count), cell.column)].word
}
