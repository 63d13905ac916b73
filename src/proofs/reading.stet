// Lemmas and loop invariants for reading.stet.
part of reading

spec fn Row.reads(self, line: [Word]) -> Bool {
  not is_ruler(line)
    and @count == height(line)
    and gives_row_size(line, @size)
    and are_runs_of(@runs, without_sizes(line))
    and are_cells_of(@cells, cell_words(line))
}

spec fn are_runs_of(runs: [Run], words: [Word]) -> Bool {
  runs.size == words.size and every at, run in runs { run.reads(words[at]) }
}

spec fn are_cells_of(cells: [Str?], words: [Word]) -> Bool {
  cells.size == words.size and every at, word in words { cells[at] == name_of(word) }
}

// Each row, as many times as it stands.
spec fn repeated(rows: [Row]) -> [Row] {
  claim every row in result {
    any given in rows { identical(given, row) }
  }

  rows.flat_map(row => [row].repeat(row.count))
}

spec fn are_rows_of(rows: [Row], lines: [Words]) -> Bool {
  rows.size == lines.size and every at, row in rows { row.reads(lines[at]) }
}

spec fn is_picture_of(lines: [Words], picture: Picture) -> Bool {
  picture.rows.size == row_lines(lines).size
    and every at, line in row_lines(lines) { are_cells_of(picture.rows[at], cell_words(line)) }
}

proof fn row_of_a_cell(rows: [Row], item: Int) {
  spec counts = rows.map(row => row.count)

  claim repeated(rows).size == counts.sum()
  claim every at in 0..rows.size {
    if counts[..at].sum() < item <= counts[..at].sum() + counts[at] {
      repeated(rows).get(item - 1) is some(row) and identical(row, rows[at])
    }
  }

  if rows.size > 0 { row_of_a_cell(rows[..rows.size - 1], item) }
}

proof fn word_of_a_cell(runs: [Run], words: [Word], item: Int) {
  spec counts = runs.map(run => run.count)

  claim if are_runs_of(runs, words) { written_out(words).size == counts.sum() }
  claim every at in 0..runs.size {
    if are_runs_of(runs, words) and counts[..at].sum() < item <= counts[..at].sum() + counts[at] {
      written_out(words).get(item - 1) == words[at]
    }
  }

  if runs.size > 0 and words.size > 0 {
    word_of_a_cell(runs[..runs.size - 1], words[..words.size - 1], item)
  }
}

proof fn flaw_is_in_the_text(lines: [Words], picture: Picture, flaw: Flaw) {
  require is_picture_of(lines, picture), picture.has_flaw(flaw)

  claim has_its_outline(lines, flaw)
  claim every rect: Rect { not fills(lines, flaw.name, rect) }

  prove every rect: Rect { not fills(lines, flaw.name, rect) } by {
    a_flaw_is_real(picture, flaw, rect)
  }
}

// More rows can't mend a name that isn't a rectangle.
proof fn errors_stay_true(lines: [Words], count: Int) {
  require 0 <= count <= lines.size

  claim every error: ParseError {
    if is_true_of(lines[..count], error) { is_true_of(lines, error) }
  }

  above = lines[..count]
  rows = row_lines(above).size
  prove identical(row_lines(lines), row_lines(above) + row_lines(lines[count..]))

  // The lines above give the same words as the whole drawing, as far down as they go.
  prove every cell: Cell {
    word_at(above, cell) == if cell.row <= rows { word_at(lines, cell) } else { none }
  }

  prove every error: ParseError {
    if is_true_of(above, error) { is_true_of(lines, error) }
  } by {
    if error.problem is :not_a_rectangle(flaw) {
      prove every rect: Rect { not fills(lines, flaw.name, rect) } by {
        if fills(lines, flaw.name, rect) {
          top = Span { start: rect.rows.start, end: min(rect.rows.end, rows + 1) }
          prove fills(above, flaw.name, Rect { ..rect, rows: top })
        }
      }
    }
  }
}

spec fn may_follow(above: [Words], line: Words, is_on_edge: Bool) -> Bool {
  is_good_line(line) and (if is_ruler(line) { is_on_edge }) and every other in above {
    width(other) == width(line) and not (is_ruler(other) and is_ruler(line))
  }
}

// What `is_well_formed` asks of one line.
spec fn is_in_its_place(lines: [Words], at: Int) -> Bool {
  0 <= at < lines.size
    and is_good_line(lines[at])
    and width(lines[at]) == width(lines[0])
    and if is_ruler(lines[at]) { at == 0 or (at == lines.size - 1 and not is_ruler(lines[0])) }
}

proof fn size_comes_off(line: Words) {
  spec last = line.size - 1

  claim if has_no_size(line) { without_sizes(line) == line }
  claim if is_meant_as_size(line[0]) and has_no_size(line[1..]) { without_sizes(line) == line[1..] }
  claim if is_meant_as_size(line[last]) and has_no_size(line[..last]) {
    without_sizes(line) == line[..last] and line.find_where(is_meant_as_size) == last
  }
}
