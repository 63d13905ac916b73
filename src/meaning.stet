// What the words of a drawing say. Only claims use this, so it's written to be plain and not fast.
import ./geometry { Cell, Rect }
import ./grid { Grid }
import ./layout { Layout }
import ./names { is_area_name }
import ./problems { ParseError }
import ./shapes { Flaw }
import ./sizes { TrackSize, parse_size }
import ./words { Word, Words }

// A word without its count.
pub spec fn stem(word: Word) -> Str { word.text.cut('*').0 }

pub spec fn copies(word: Word) -> Int {
  claim result >= 0

  digits = word.text.cut('*').1 else return 1
  min(value_of_digits(digits, 10), Size.largest())
}

pub spec fn is_meant_as_size(word: Word) -> Bool {
  stem(word) is "auto" | "min-content" | "max-content"
    or stem(word).bytes is ['0'..='9', ..] | ['.', '0'..='9', ..]
    or stem(word).starts_with("minmax(")
}

pub spec fn name_of(word: Word) -> Str? {
  if stem(word).bytes.all(byte => byte == '.') { none } else { stem(word) }
}

pub spec fn written_out(words: [Word]) -> [Word] {
  words.flat_map(word => [word].repeat(copies(word)))
}

pub spec fn is_ruler(line: [Word]) -> Bool { line.all(is_meant_as_size) }

pub spec fn without_sizes(line: [Word]) -> [Word] {
  line.filter(word => not is_meant_as_size(word))
}

// The word for each of a line's cells, from the left.
pub spec fn cell_words(line: [Word]) -> [Word] { written_out(without_sizes(line)) }

// How many rows a line stands for.
pub spec fn height(line: [Word]) -> Int {
  claim result >= 0

  if is_ruler(line) { return 0 }
  if line.find_where(is_meant_as_size) is some(at) { copies(line[at]) } else { 1 }
}

// The line for each of a drawing's rows, from the top.
pub spec fn row_lines(lines: [Words]) -> [Words] {
  lines.flat_map(line => [line].repeat(height(line)))
}

pub spec fn word_at(lines: [Words], cell: Cell) -> Word? {
  line = try row_lines(lines).get(cell.row - 1)
  cell_words(line).get(cell.column - 1)
}

pub spec fn writes(lines: [Words], cell: Cell, name: Str) -> Bool {
  word_at(lines, cell) is some(word) and name_of(word) == name
}

// The name is written in every cell of the rectangle, and nowhere else.
pub spec fn fills(lines: [Words], name: Str, rect: Rect) -> Bool {
  every cell: Cell { writes(lines, cell, name) == rect.has(cell) }
}

pub spec fn gives_size(word: Word, size: TrackSize) -> Bool {
  parse_size(stem(word)) is some(given) and identical(given, size)
}

pub spec fn gives_row_size(line: [Word], size: TrackSize) -> Bool {
  if line.find_where(is_meant_as_size) is some(at) {
    gives_size(line[at], size)
  } else {
    size is :auto
  }
}

pub spec fn gives_sizes(ruler: [Word], sizes: [TrackSize]) -> Bool {
  written_out(ruler).size == sizes.size
    and every at, word in written_out(ruler) { gives_size(word, sizes[at]) }
}

// The grid has just the tracks, the sizes and the areas that the lines give it.
pub spec fn draws(lines: [Words], grid: Grid) -> Bool {
  opaque

  gives_tracks(lines, grid.row_sizes, grid.column_sizes) and gives_areas(lines, grid.areas)
}

pub spec fn gives_tracks(lines: [Words], rows: [TrackSize], columns: [TrackSize]) -> Bool {
  row_lines(lines).size == rows.size
    and (every at, line in row_lines(lines) {
      gives_row_size(line, rows[at]) and cell_words(line).size == columns.size
    })
    and (every line in lines {
      if is_ruler(line) { gives_sizes(line, columns) }
    })
    and (lines.any(line => is_ruler(line)) or every size in columns { size is :auto })
}

pub spec fn gives_areas(lines: [Words], areas: Map<Text, Rect>) -> Bool {
  (every name, rect in areas { fills(lines, name, rect) }) and every cell: Cell {
    if word_at(lines, cell) is some(word) and name_of(word) is some(name) { areas.has(name) }
  }
}

pub spec fn is_good_word(word: Word) -> Bool {
  stem(word).size >= 1
    and copies(word) >= 1
    and (if word.text.cut('*').1 is some(digits) {
      every byte in digits { byte is '0'..='9' }
    })
    and if is_meant_as_size(word) {
      parse_size(stem(word)) is not none
    } else {
      name_of(word) is none or is_area_name(stem(word))
    }
}

// A row has at most one size, at either end.
pub spec fn is_good_line(line: Words) -> Bool {
  (every word in line { is_good_word(word) })
    and (is_ruler(line) or has_no_size(line[1..]) or has_no_size(line[..line.size - 1]))
}

pub spec fn has_no_size(words: [Word]) -> Bool {
  every word in words { not is_meant_as_size(word) }
}

pub spec fn width(line: [Word]) -> Int {
  if is_ruler(line) { written_out(line).size } else { cell_words(line).size }
}

// All that a drawing needs, except that its names be rectangles.
pub spec fn is_well_formed(lines: [Words]) -> Bool {
  opaque

  lines.any(line => not is_ruler(line)) and every at, line in lines {
    is_good_line(line)
      and width(line) == width(lines[0])
      and if is_ruler(line) { at == 0 or (at == lines.size - 1 and not is_ruler(lines[0])) }
  }
}

// The words' counts went over max_expansion.
pub spec fn is_over_limit(words: [Word], error: ParseError) -> Bool {
  error.problem is :too_many_repeats(_) and any word in words { copies(word) > 1 }
}

// If the error is about a shape, its name really isn't a rectangle, and it points to the word for a
// cell that breaks it: a hole in the outline that it gives, or a stray outside.
pub spec fn is_true_of(lines: [Words], error: ParseError) -> Bool {
  :not_a_rectangle(flaw) = error.problem else return true
  word = word_at(lines, flaw.cell) else return false
  word.line == error.line
    and word.column == error.column
    and has_its_outline(lines, flaw)
    and writes(lines, flaw.cell, flaw.name) == (flaw.kind == :stray)
    and flaw.outline.has(flaw.cell) == (flaw.kind == :hole)
    and every rect: Rect { not fills(lines, flaw.name, rect) }
}

// The outline begins at the name's first cell, and reaches as far right and as far down as the name
// goes on from there. It may stop short only below the flaw, where a line may be unreadable.
pub spec fn has_its_outline(lines: [Words], flaw: Flaw) -> Bool {
  Rect { rows, columns } = flaw.outline
  corner = Cell { row: rows.start, column: columns.start }
  (every cell: Cell {
    if cell.is_before(corner) { not writes(lines, cell, flaw.name) }
  })
    and (every cell: Cell {
      if flaw.outline.has(cell) and (cell.row == corner.row or cell.column == corner.column) {
        writes(lines, cell, flaw.name)
      }
    })
    and not writes(lines, Cell { ..corner, column: columns.end }, flaw.name)
    and (flaw.cell.row < rows.end or not writes(lines, Cell { ..corner, row: rows.end }, flaw.name))
}

pub spec fn path_of(line: Words) -> Str? { line[0].text.strip_suffix(":") }

// The lines from `start` up to the next heading.
pub spec fn lines_from(lines: [Words], start: Int) -> [Words] {
  require 0 <= start <= lines.size

  rest = lines[start..]
  rest[..rest.find_where(line => path_of(line) is not none) else rest.size]
}

// Each drawing in the text has its grid, and there are no others.
pub spec fn lays_out(lines: [Words], layout: Layout) -> Bool {
  draws(lines_from(lines, 0), layout.grid)
    and (every at, line in lines {
      if path_of(line) is some(path) {
        layout.nested.get(path) is some(grid) and draws(lines_from(lines, at + 1), grid)
      }
    })
    and every path, _ in layout.nested { lines.any(line => path_of(line) == path) }
}

pub spec fn is_true_of_a_drawing(lines: [Words], error: ParseError) -> Bool {
  is_true_of(lines_from(lines, 0), error) or any at, line in lines {
    path_of(line) is not none and is_true_of(lines_from(lines, at + 1), error)
  }
}

// The text is a good way to write the layout: it lays it out, and breaks no rule of drawings.
pub spec fn spells(lines: [Words], layout: Layout) -> Bool {
  lays_out(lines, layout) and is_well_formed(lines_from(lines, 0)) and every at, line in lines {
    if path_of(line) is some(path) {
      line.size == 1
        and is_well_formed(lines_from(lines, at + 1))
        and every earlier in lines[..at] { path_of(earlier) != path }
    }
  }
}

// A text that spells a layout is only ever refused for going over max_expansion.
pub spec fn is_fair(lines: [Words], error: ParseError) -> Bool {
  (any line in lines { is_over_limit(line, error) })
    or every layout: Layout { not spells(lines, layout) }
}
