import gridareas { Cell, ParseError, TrackSize, Unit, parse }
import ./helpers { areas_of, parse_refusal }

test "head head above side main" {
  grid = parse("head head\nside main").grid
  expect areas_of(grid)
    == ["head: row 1, columns 1-2", "side: row 2, column 1", "main: row 2, column 2"]

  expect grid.row_sizes == [:auto, :auto] and grid.column_sizes == [:auto, :auto]
}

test "sizes go along any edge, and a row without one is auto" {
  text = each(
    "200px 1fr\n60px a a\nb c",
    "a a 60px\nb c\n200px 1fr",
    "\u{feff}# A page\r\n\r\n\t200px\t1fr\r\n60px a a # The top\r\nb c auto\r\n",
  )

  grid = parse(text).grid
  expect grid.row_sizes == [:amount(60.0, :px), :auto]
  expect grid.column_sizes == [:amount(200.0, :px), :amount(1.0, :fr)]
  expect grid.areas == parse("a a\nb c").grid.areas
}

test "a bare number at the end of a row is its size, even beside a unit" {
  expect parse("60 px head\n40 px foot").grid.areas.keys() == ["px", "head", "foot"]
}

test "a comment doesn't hide the rows after a carriage return" {
  expect parse("head head # The top\rside main").grid == parse("head head\nside main").grid
}

test "a run of dots is one empty cell" {
  grid = parse("head ....\n. .").grid
  expect grid.empty_cells.map(cell => (cell.row, cell.column)) == [(1, 2), (2, 1), (2, 2)]
  expect parse(".").grid.areas.is_empty()
}

test "names may be in any script, and case matters" {
  names = parse("a A _1 front-end größe 图表 शीर्षक").grid.areas.keys()
  expect names == ["a", "A", "_1", "front-end", "größe", "图表", "शीर्षक"]
}

test "a name that isn't a rectangle is reported at its cell, in the text and in the grid" {
  text = "# Sizes and comments aren't cells.\n1fr 1fr\n\n1fr é é\n2fr é b"
  _ = parse(text) catch e {
    expect e.line == 5 and e.column == 7
    expect e.problem is :not_a_rectangle(flaw) and flaw.cell == Cell { row: 2, column: 2 }
  }

  expect parse_refusal(text)
    == "line 5, column 7: 'é' isn't one rectangle: "
      + "it spans rows 1-2, columns 1-2, but is missing from row 2, column 2"
  expect parse_refusal("a b c\nd e a")
    == "line 2, column 5: 'a' isn't one rectangle: "
      + "it spans row 1, column 1, but is also in row 2, column 3"
}

test "a drawing needs a row" {
  text = each("", " \n\n", "# a b", "1fr 1fr")
  expect parse(text) fails ParseError { line: 1, column: 1, problem: :no_rows }
}

test "rows and column sizes have to be as long as the first row" {
  expect parse_refusal("a b\n c") == "line 2, column 2: this row has 1 cell, but the first has 2"
  expect parse_refusal("a\nb c") == "line 2, column 1: this row has 2 cells, but the first has 1"
  expect parse_refusal("1fr\na b") == "line 1, column 1: 1 size given for 2 columns"
  expect parse_refusal("a\n1fr 1fr") == "line 2, column 1: 2 sizes given for 1 column"
}

test "sizes go only on the edges, and only once" {
  expect parse("a 1fr b") fails ParseError { line: 1, column: 3, problem: :misplaced_size("1fr") }
  expect parse("1fr a auto") fails ParseError { column: 7, problem: :misplaced_size("auto"), .. }
  expect parse("a\n1fr\nb") fails ParseError { line: 2, problem: :misplaced_column_sizes, .. }
  expect parse("1fr\na\n1fr") fails ParseError { line: 3, problem: :misplaced_column_sizes, .. }
}

test "a bad word is quoted, with hidden characters spelled out" {
  expect parse_refusal("1rf a")
    == "line 1, column 1: '1rf' isn't a size, such as auto, 1fr, 200px or 25%"
  expect parse_refusal("a b,") == "line 1, column 3: 'b,' isn't a name, a size or dots"
  expect parse_refusal("a 3d b") == "line 1, column 3: '3d' isn't a name, a size or dots"
  expect parse_refusal("a\u{a0}b\u{1b}")
    == `line 1, column 1: 'a\u{00a0}b\u{001b}' isn't a name, a size or dots`
}

// Unicode calls these letters and marks, but they show as nothing.
test "invisible letters and marks are spelled out too" {
  (hidden, spelled) = each(
    ("\u{fe0f}", `\u{fe0f}`),
    ("\u{34f}", `\u{034f}`),
    ("\u{3164}", `\u{3164}`),
    ("\u{e0100}", `\u{e0100}`),
  )

  expect parse_refusal("main\nmain{hidden}:\na")
    == "line 2, column 1: there's no area 'main{spelled}' to hold this drawing"
  message = "{parse("main").grid.place("main{hidden}")}" catch e { "{e}" }
  expect message == "there's no area 'main{spelled}'"
}

test parse_refusal {
  ""          => "line 1, column 1: a drawing needs at least one row of cells"
  "a*0"       => "line 1, column 1: 'a*0' isn't a word with a count of 1 or more, such as head*3"
  "a 1fr b"   => "line 1, column 3: '1fr' is a size, and a row takes only one, at either end"
  "a\n1fr\nb" => "line 2, column 1: column sizes go on one line, above or below all of the rows"
  "a\na: b"   => "line 2, column 1: a heading is an area's path and a colon, alone on a line, such as main.chart:"
}

// The proofs take these from the code, so here they're written out from README.md.
test "each unit is spelled as README.md says" {
  symbols = Unit.all.map(unit => "{TrackSize.amount(1.5, unit)}")
  expect symbols.join(" ")
    == "1.5 1.5fr 1.5% 1.5px 1.5pt 1.5mm 1.5cm 1.5in 1.5em 1.5rem 1.5ch 1.5vw 1.5vh"
  expect parse("{symbols.join(" ")}\na*13").grid.column_sizes
    == Unit.all.map(unit => TrackSize.amount(1.5, unit))
}

test "a name has letters, digits, _ and -, and begins with a letter or _" {
  c = Char(u8(each(33..127)))
  is_letter = c is 'a'..='z' | 'A'..='Z' | '_'
  for (word, is_name) in [("{c}z", is_letter), ("a{c}z", is_letter or c is '0'..='9' | '-')] {
    names = parse(word).grid.areas.keys() catch _ { [] }
    expect (word, names == [word]) == (word, is_name)
  }
}

// These are a letter, a digit, two combining marks, an enclosing one, two symbols, punctuation and
// a space.
test "outside ASCII, digits and combining marks may follow a name's first letter" {
  (c, may_begin, may_follow) = each(
    ('ß', true, true),
    ('٣', false, true),
    ('\u{301}', false, true),
    ('\u{93e}', false, true),
    ('\u{20dd}', false, false),
    ('│', false, false),
    ('€', false, false),
    ('，', false, false),
    ('\u{3000}', false, false),
  )

  for (word, is_name) in [("{c}z", may_begin), ("a{c}z", may_follow)] {
    names = parse(word).grid.areas.keys() catch _ { [] }
    expect (word, names == [word]) == (word, is_name)
  }
}

test "a name can't have a joiner or a middle dot" {
  expect parse_refusal("a\u{200d}b")
    == `line 1, column 1: 'a\u{200d}b' isn't a name, a size or dots`
  expect parse("a·b") fails ParseError { line: 1, column: 1, problem: :bad_name("a·b") }
}

test "names that look alike, but are encoded differently, are two areas" {
  expect parse("caf\u{e9} cafe\u{301}").grid.areas.keys() == ["caf\u{e9}", "cafe\u{301}"]
}
