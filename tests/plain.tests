// A slow, plain reading of README.md and NOTES.md, which shares no code with the package. It lists
// the mistakes that it can see, and then picks the first.
//
// It knows only short counts, a few letters, and sizes that are `auto`, a whole number of fr, or a
// minmax of whole numbers of px and fr.

data Token { word: Text, line: Int, column: Int }

// On one line, a lower rank comes first.
data Mistake { line: Int, rank: Int, column: Int, kind: Text }

// Each cell is the token that made it, so repeats are written out.
data Drawing {
  row_sizes: List<Text> = [],
  column_sizes: List<Text> = [],
  cells: List<List<Token>> = [],
  mistakes: List<Mistake> = [],
}

// Describes each grid of a text, or else the first mistake.
pub fn plain_outcome(text: Str) -> Text {
  var sections: List<List<List<Token>>> = [[[Token { word: ":", line: 1, column: 1 }]]]
  (lines, breaks) = tokens(text)
  for line in lines {
    if line[0].word.ends_with(":") { sections.push([]) }
    sections[sections.size - 1].push(line)
  }

  paths = sections.map(section => copy section[0][0].word.trim_suffix(":"))
  var drawings = sections.map(section => read_drawing(section[0][0], section[1..]))
  for at in 1..sections.size {
    heading = sections[at][0]
    if heading.size > 1 or not paths[at].split('.').all(is_name) {
      drawings[at].mistakes.push(mistake(heading[0], -2, "bad_heading"))
    } else if paths[..at].has(paths[at]) {
      drawings[at].mistakes.push(mistake(heading[0], -1, "drawn_twice"))
    }
  }

  // A break in a comment is the last mistake on its line, and may be hiding its drawing's rows.
  for token in breaks {
    at = sections.find_last_where(section => section[0][0].line <= token.line) else panic("line 0")
    drawings[at].mistakes.retain(each => each.kind != "no_rows")
    drawings[at].mistakes.push(mistake(token, Int.max_value(), "break_in_comment"))
  }

  var mistakes = drawings.flat_map(drawing => drawing.mistakes)
  for at in 1..sections.size {
    parts = paths[at].split('.').list()
    parent = parts[..parts.size - 1].join(".")
    var parents = List<Drawing>()
    for other, path in paths {
      if path == parent and (other == 0) == (parts.size == 1) { parents.push(drawings[other]) }
    }

    name = parts[parts.size - 1]
    is_drawn = parents.any(each => each.cells.any(row => row.any(cell => stem(cell) == name)))
    if not is_drawn and parents.all(each => each.mistakes.is_empty()) {
      mistakes.push(mistake(sections[at][0][0], 9, "no_such_area"))
    }
  }

  if mistakes.min_by(each => (each.line, each.rank, each.column)) is some(first) {
    return "{first.line}:{first.column} {first.kind}"
  }

  List
    .filled_by(paths.size, at => {
      drawing = drawings[at]
      names = drawing.cells.map(row => row.map(cell => name_in(cell) else "."))
      "{paths[at]}: {drawing.row_sizes} {drawing.column_sizes} {names}"
    })
    .join("\n")
}

// Returns each line's words, and the characters in comments that show as line breaks.
fn tokens(text: Str) -> (List<List<Token>>, List<Token>) {
  var lines = List<List<Token>>(), found = List<Token>(), line = 1, column = 1
  var is_in_word = false, is_in_comment = false, breaks = List<Token>()
  unmarked = text.trim_prefix("\u{feff}")
  for c in "{unmarked.replace("\r\n", "\n").replace("\r", "\n")}\n".chars {
    is_in_comment = (c == '#' and not is_in_word) or (is_in_comment and c != '\n')
    was_in_word = is_in_word
    is_in_word = not is_in_comment and c is not ' ' | '\t' | '\n'
    if is_in_word and not was_in_word { found.push(Token { word: "", line, column }) }
    if is_in_word { found[found.size - 1].word.push_char(c) }
    if is_in_comment and Int(c) is 0x0b | 0x0c | 0x85 | 0x2028 | 0x2029 {
      breaks.push(Token { word: "{c}", line, column })
    }

    column += 1
    if c == '\n' {
      if not found.is_empty() { lines.push(replace(edit found, [])) }
      (line, column) = (line + 1, 1)
    }
  }

  (lines, breaks)
}

fn read_drawing(start: Token, lines: [List<Token>]) -> Drawing {
  var drawing = Drawing {}, ruler: Token? = none
  for at, line in lines {
    is_ruler = line.all(is_size)
    edge = if is_size(line[0]) {
      0
    } else if is_size(line[line.size - 1]) {
      line.size - 1
    } else {
      -1
    }

    var mistakes = List<Mistake>(), written = List<Token>()
    if is_ruler and not line.any(is_css_only) and (ruler is not none or 0 < at < lines.size - 1) {
      mistakes.push(mistake(line[0], 0, "misplaced_column_sizes"))
    }

    for index, token in line {
      if fault(token, is_ruler or index == edge) is some(kind) {
        mistakes.push(mistake(token, 1, kind))
      } else if is_ruler or index != edge {
        written.grow_by(count(token), token)
      }
    }

    if is_ruler {
      ruler = line[0]
      drawing.column_sizes = written.map(stem)
    }

    if mistakes.is_empty() and not (is_ruler and drawing.cells.is_empty()) {
      width = drawing.cells.first()?.size else written.size
      if not is_ruler and written.size != width {
        mistakes.push(mistake(line[0], 2, "uneven_row"))
      } else if ruler is some(token) and drawing.column_sizes.size != width {
        mistakes.push(mistake(token, 2, "uneven_column_sizes"))
      }
    }

    drawing.mistakes = mistakes
    if not drawing.mistakes.is_empty() { break }
    if not is_ruler {
      height = if edge < 0 { 1 } else { count(line[edge]) }
      drawing.cells.grow_by(height, written)
      drawing.row_sizes.grow_by(height, if edge < 0 { "auto" } else { stem(line[edge]) })
    }
  }

  if drawing.cells.is_empty() and drawing.mistakes.is_empty() {
    drawing.mistakes.push(mistake(start, 0, "no_rows"))
  }

  if ruler is none {
    drawing.column_sizes.grow_by(drawing.cells.first()?.size else 0, "auto")
  }

  drawing.mistakes.append(flaws(drawing.cells))
  drawing
}

// Compares every cell with the rectangle that each name's first cell begins.
fn flaws(cells: [List<Token>]) -> List<Mistake> {
  names = cells.map(row => row.map(name_in))
  var found = List<Mistake>()
  for name in Set.of(names.flat_map(row => row.filter_map(name => name))) {
    top = names.find_where(row => row.has(name)) else panic("the name is in a row")
    left = names[top].find(name) else panic("the name is in that row")
    height = names[top..].find_where(row => row[left] != name) else names.size
    width = names[top][left..].find_where(held => held != name) else names[top].size
    for y, row in names {
      for x, held in row {
        if (held == name) != (top <= y < top + height and left <= x < left + width) {
          rank = 3 + y * row.size + x
          found.push(mistake(cells[y][x], rank, "not_a_rectangle at row {y + 1}, column {x + 1}"))
        }
      }
    }
  }

  found
}

fn fault(token: Token, may_be_size: Bool) -> Text? {
  word = stem(token)
  is_good_size = word == "auto" or word.strip_suffix("fr")?.to_u64() is not none or is_floor(word)
  if word.starts_with("minmax(") and not is_good_size { return "bad_size" }
  if word.is_empty() or count(token) < 1 { return "bad_count" }
  if is_css_only(token) { return "bad_size" }
  if may_be_size {
    return if is_good_size { none } else { "bad_size" }
  }

  if is_good_size { return "misplaced_size" }
  if name_in(token) is none or is_name(word) { none } else { "bad_name" }
}

fn mistake(token: Token, rank: Int, kind: Str) -> Mistake {
  Mistake { line: token.line, rank, column: token.column, kind }
}

fn stem(token: Token) -> Text { token.word.cut('*').0 }

fn count(token: Token) -> Int { (token.word.cut('*').1 else "1").to_int() else 0 }

fn name_in(token: Token) -> Text? {
  if stem(token).chars.all(c => c == '.') { none } else { stem(token) }
}

fn is_size(token: Token) -> Bool {
  stem(token) == "auto"
    or stem(token).get(0) is some('0'..='9')
    or token.word.starts_with("minmax(")
    or is_css_only(token)
}

fn is_css_only(token: Token) -> Bool { ["min-content", "max-content"].has(stem(token)) }

fn is_floor(word: Str) -> Bool {
  inner = word.strip_prefix("minmax(")?.strip_suffix("fr)") else return false
  numbers = inner.split_text("px,").list()
  numbers.size == 2 and numbers.all(number => number.to_u64() is not none)
}

fn is_name(word: Str) -> Bool {
  not word.is_empty() and word.chars.all(c => c is 'a'..='z' | 'é' | '图' | '𐐀')
}
