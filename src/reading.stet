// Reads the lines of one drawing into a Grid.
part proofs/reading

import ./geometry { Cell, Rect, Span }
import ./grid { Grid, grid_of, has_area_names }
import ./meaning {
  cell_words, draws, fills, gives_areas, gives_row_size, gives_sizes, gives_tracks, height,
  has_its_outline, has_no_size, is_good_line, is_good_word, is_meant_as_size, is_over_limit,
  is_well_formed, width, is_ruler, is_true_of, name_of, row_lines, without_sizes, word_at, writes,
  written_out,
}
import ./names { is_area_name, is_dots, is_name }
import ./problems { Mismatch, ParseError, Problem, error_at }
import ./repeats { Budget, Run, find_run, read_run }
import ./shapes { Flaw, Picture, a_flaw_is_real }
import ./sizes {
  TrackSize, is_size_keyword, is_unsupported_size, looks_like_minmax, looks_like_size, parse_size,
}
import ./words { Word, Words }

// A line of cells, which stands for `count` rows. `runs` leaves out the row's size.
type Row { size: TrackSize = :auto, count: Size = 1, runs: List<Run>, cells: List<Str?> }
  where count >= 1 and cells.size >= 1
  claim has_area_names(@cells) and @size.can_be_written()

// A line that has only sizes.
type Ruler { start: Word, sizes: List<TrackSize> }
  claim every size in @sizes { size.can_be_written() }

// The lines of a drawing that have been read so far. They agree on how many columns there are.
type Draft {
  rows: List<Row> = [],
  ruler: Ruler? = none,
  lines: ProofOnly<List<Words>> = proof_only([]),
}
  claim are_rows_of(repeated(@rows), row_lines(@lines))
  claim every line in @lines {
    if not is_ruler(line) { @rows.size >= 1 and width(line) == @rows[0].cells.size }
  }
  claim @rows.is_empty() or @lines.any(line => not is_ruler(line))
  claim @ruler is none or @lines.any(line => is_ruler(line))
  claim every line in @lines {
    if is_ruler(line) { @ruler is some(ruler) and gives_sizes(line, ruler.sizes) }
  }
  claim every row in @rows { row.cells.size == @rows[0].cells.size }
  claim every row in @rows {
    if @ruler is some(ruler) { ruler.sizes.size == row.cells.size }
  }

// Fails at the first line that's wrong. Returns none if no line is wrong, but none is a row.
pub fn read_grid(lines: [Words], edit budget: Budget) -> Grid? fails ParseError {
  claim terminates
  claim if succeeds and result is some(grid) { draws(lines, grid) }
  claim if succeeds { (result is not none) == is_well_formed(lines) }
  claim if fails error { is_true_of(lines, error) }
  claim if is_well_formed(lines) and fails error {
    error.problem is :not_a_rectangle(_) or any line in lines { is_over_limit(line, error) }
  }

  var draft = Draft {}
  for index, words in lines {
    invariant identical(draft.lines, lines[..index])
    invariant every at in 0..index { is_in_its_place(lines, at) }

    is_on_edge = index == 0 or index == lines.size - 1
    draft.read_line(words, is_on_edge, edit budget) catch e {
      // Shapes haven't been checked yet, and a flaw in the rows above this line comes first.
      proof errors_stay_true(lines, index)
      if not draft.rows.is_empty() { _ = draft.grid() }
      fail e
    }
  }

  if draft.rows.is_empty() { return none }
  draft.grid()
}

// A line that's refused isn't added.
fn Draft.read_line(edit self, words: Words, is_on_edge: Bool, edit budget: Budget)
    fails ParseError {
  from words

  claim identical(@lines, if succeeds { old @lines + [words] } else { old @lines })
  claim if fails error { error.problem is not :not_a_rectangle(_) }
  claim if succeeds { may_follow(old @lines, words, is_on_edge) }
  claim if fails error and may_follow(old @lines, words, is_on_edge) { is_over_limit(words, error) }

  if words.all(stem_looks_like_size) {
    // A size that isn't supported would be wrong on any line, so `read_ruler` reports it.
    is_misplaced = @ruler is not none or not is_on_edge
    if is_misplaced and not words.any(word => is_unsupported_size(word.text.cut('*').0)) {
      fail error_at(words[0], :misplaced_column_sizes)
    }

    ruler = read_ruler(words, edit budget)
    if @rows.first() is some(first) { ruler.check_fits(first) }
    @ruler = ruler
  } else {
    row = read_row(words, edit budget)
    if @rows.first() is some(first) and row.cells.size != first.cells.size {
      cells = Mismatch { expected: first.cells.size, found: row.cells.size }
      fail error_at(words[0], :uneven_row(cells))
    }

    if @ruler is some(ruler) { ruler.check_fits(row) }
    @rows.push(row)
  }

  @lines = proof_only(@lines + [words])
}

fn Draft.grid(self) -> Grid fails ParseError {
  require @rows.size >= 1

  claim if succeeds { draws(@lines, result) }
  claim if fails error {
    error.problem is :not_a_rectangle(_) and is_true_of(@lines, error)
  }

  var row_sizes = List<TrackSize>()
  for at, row in @rows {
    invariant identical(row_sizes, repeated(@rows[..at]).map(each => each.size))

    row_sizes.grow_by(row.count, row.size)
  }

  column_sizes = @ruler?.sizes else List.filled(@rows[0].cells.size, TrackSize.auto)
  picture = @picture()
  grid_of(picture, row_sizes, column_sizes) catch flaw {
    proof flaw_is_in_the_text(@lines, picture, flaw)
    word = @word_for(flaw.cell) else panic("a flaw's cell is in the picture")
    fail error_at(word, :not_a_rectangle(flaw))
  }
}

// A word's stem is what comes before its count.
fn stem_looks_like_size(word: Word) -> Bool {
  claim result == is_meant_as_size(word)

  looks_like_size(word.text.cut('*').0)
}

fn read_ruler(words: Words, edit budget: Budget) -> Ruler fails ParseError {
  from words

  claim if succeeds { gives_sizes(words, result.sizes) and is_good_line(words) }
  claim if is_ruler(words) and is_good_line(words) and fails error { is_over_limit(words, error) }

  var sizes = List<TrackSize>()
  for at, word in words {
    invariant gives_sizes(words[..at], sizes)
    invariant every done in words[..at] { is_good_word(done) and is_meant_as_size(done) }

    run = read_run(word)
    budget.expand(run, read_size(run.word), edit sizes)
  }

  Ruler { start: words[0], sizes }
}

fn Ruler.check_fits(self, row: Row) fails ParseError {
  if @sizes.size != row.cells.size {
    sizes = Mismatch { expected: row.cells.size, found: @sizes.size }
    fail error_at(@start, :uneven_column_sizes(sizes))
  }
}

// Reads the words from left to right, so that the first bad one is reported.
fn read_row(words: Words, edit budget: Budget) -> Row fails ParseError {
  from words

  require not words.all(stem_looks_like_size)

  claim if succeeds { result.reads(words) and is_good_line(words) }
  claim if is_good_line(words) and fails error { is_over_limit(words, error) }
  claim if fails error { error.problem is not :not_a_rectangle(_) }

  proof size_comes_off(words)
  last = words.size - 1
  if stem_looks_like_size(words[0]) {
    edge = read_run(words[0])
    size = read_size(edge.word)
    read_cells(words[1..], edit budget).sized(size, edge, edit budget)
  } else if stem_looks_like_size(words[last]) {
    row = read_cells(words[..last], edit budget)
    edge = read_run(words[last])
    row.sized(read_size(edge.word), edge, edit budget)
  } else {
    read_cells(words, edit budget)
  }
}

fn read_cells(words: [Word], edit budget: Budget) -> Row fails ParseError {
  from words

  require words.size >= 1

  claim if succeeds {
    has_no_size(words) and result.count == 1 and result.size is :auto
  }

  claim if succeeds {
    are_runs_of(result.runs, words) and are_cells_of(result.cells, written_out(words))
  }

  claim if succeeds {
    every word in words { is_good_word(word) }
  }

  claim if has_no_size(words) and (every word in words { is_good_word(word) }) and fails error {
    is_over_limit(words, error)
  }

  var runs = List<Run>(), cells = List<Str?>()
  for at, word in words {
    invariant are_runs_of(runs, words[..at]) and are_cells_of(cells, written_out(words[..at]))
    invariant every done in words[..at] { is_good_word(done) }

    run = read_run(word)
    budget.expand(run, read_cell(run.word), edit cells)
    runs.push(run)
  }

  Row { runs, cells }
}

// A count on the row's size repeats the whole row.
fn Row.sized(take self, size: TrackSize, edge: Run, edit budget: Budget) -> Row fails ParseError {
  proved require size.can_be_written()

  budget.spend(edge, edge.bytes_each())
  for run in @runs { budget.spend(edge, i128(run.count) * run.bytes_each()) }
  Row { ..self, size, count: edge.count }
}

fn read_size(word: Word) -> TrackSize fails ParseError {
  parse_size(word.text) else fail error_at(word, :bad_size(word.text))
}

fn read_cell(word: Word) -> Str? fails ParseError {
  // Every name that a grid can have is read as itself, and nothing else is read as a name.
  claim if is_area_name(word.text) { succeeds and result == word.text }
  claim if succeeds and result is some(name) { name == word.text and is_area_name(name) }

  if is_dots(word.text) { return none }
  if not is_name(word.text) { fail error_at(word, why_not_a_cell(word.text)) }
  word.text
}

// Among cells, "3d" was probably meant as a name, but a keyword or a minmax can only be a size.
fn why_not_a_cell(word: Str) -> Problem {
  if parse_size(word) is not none { return :misplaced_size(word) }
  if is_size_keyword(word) or looks_like_minmax(word) { :bad_size(word) } else { :bad_name(word) }
}

fn Draft.picture(self) -> Picture {
  claim result.rows == repeated(@rows).map(row => row.cells)
  claim is_picture_of(@lines, result)

  var picture = Picture { rows: [] }
  for at, row in @rows {
    invariant picture.rows == repeated(@rows[..at]).map(each => each.cells)

    picture.rows.grow_by(row.count, row.cells)
  }

  picture
}

// Returns the word that a cell came from.
fn Draft.word_for(self, cell: Cell) -> Word? {
  claim if word_at(@lines, cell) is some(word) {
    result is some(found) and found.line == word.line and found.column == word.column
  }

  proof row_of_a_cell(@rows, cell.row)
  row = @rows[try find_run(@rows.map(each => each.count), cell.row)]
  proof if row_lines(@lines).get(cell.row - 1) is some(line) {
    word_of_a_cell(row.runs, without_sizes(line), cell.column)
  }

  row.runs[try find_run(row.runs.map(run => run.count), cell.column)].word
}
