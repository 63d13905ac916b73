// The rows and cells of one drawing, and how its errors are worded.
import gridareas { Cell, ParseError, parse }
import ./helpers { areas_of, parse_refusal }

test "head head above side main" {
  grid = parse("head head\nside main").grid
  expect areas_of(grid)
    == ["head: row 1, columns 1-2", "side: row 2, column 1", "main: row 2, column 2"]

  expect grid.row_sizes == [:auto, :auto] and grid.column_sizes == [:auto, :auto]
}

test "a run of dots is one empty cell" {
  grid = parse("head ....\n. .").grid
  expect grid.empty_cells.map(cell => (cell.row, cell.column)) == [(1, 2), (2, 1), (2, 2)]
  expect parse(".").grid.areas.is_empty()
}

test "a name that isn't a rectangle is reported at its cell, in the text and in the grid" {
  text = "# Sizes and comments aren't cells.\n1fr 1fr\n\n1fr é é\n2fr é b"
  _ = parse(text) catch e {
    expect e.line == 5 and e.column == 7
    expect e.problem is :not_a_rectangle(flaw) and flaw.cell == Cell { row: 2, column: 2 }
  }

  expect parse_refusal(text)
    == "line 5, column 7: 'é' isn't one rectangle: "
      + "it spans rows 1-2, columns 1-2, but is missing from row 2, column 2"
  expect parse_refusal("a b c\nd e a")
    == "line 2, column 5: 'a' isn't one rectangle: "
      + "it spans row 1, column 1, but is also in row 2, column 3"
}

test "a drawing needs a row" {
  text = each("", " \n\n", "# a b", "1fr 1fr")
  expect parse(text) fails ParseError { line: 1, column: 1, problem: :no_rows }
}

test "rows and column sizes have to be as long as the first row" {
  expect parse_refusal("a b\n c") == "line 2, column 2: this row has 1 cell, but the first has 2"
  expect parse_refusal("a\nb c") == "line 2, column 1: this row has 2 cells, but the first has 1"
  expect parse_refusal("1fr\na b") == "line 1, column 1: 1 size given for 2 columns"
  expect parse_refusal("a\n1fr 1fr") == "line 2, column 1: 2 sizes given for 1 column"
}

test "a bad word is quoted, with hidden characters spelled out" {
  expect parse_refusal("1rf a")
    == "line 1, column 1: '1rf' isn't a size, such as auto, 1fr, 200px or 25%"
  expect parse_refusal("a b,") == "line 1, column 3: 'b,' isn't a name, a size or dots"
  expect parse_refusal("a 3d b") == "line 1, column 3: '3d' isn't a name, a size or dots"
  expect parse_refusal("a\u{a0}b\u{1b}")
    == `line 1, column 1: 'a\u{00a0}b\u{001b}' isn't a name, a size or dots`
}

test parse_refusal {
  ""          => "line 1, column 1: a drawing needs at least one row of cells"
  "a*0"       => "line 1, column 1: 'a*0' isn't a word with a count of 1 or more, such as head*3"
  "a 1fr b"   => "line 1, column 3: '1fr' is a size, and a row takes only one, at either end"
  "a\n1fr\nb" => "line 2, column 1: column sizes go on one line, above or below all of the rows"
  "a\na: b"   => "line 2, column 1: a heading is an area's path and a colon, alone on a line, such as main.chart:"
}
