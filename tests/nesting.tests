import gridareas { ParseError, parse }
import ./helpers { areas_of, parse_refusal }

const dashboard = """
  head head
  side main

  main:
    2fr   1fr
    chart head

  main.chart:
    1fr*2 plot
    20px  .
  """

test "an area holds a drawing with its own names and sizes" {
  layout = parse(dashboard)
  expect layout.grid == parse("head head\nside main").grid
  expect layout.nested.keys() == ["main", "main.chart"]
  expect layout.inside("main") == parse("2fr 1fr\nchart head").grid
  chart = layout.inside("main.chart") else panic("the chart is drawn")
  expect areas_of(chart) == ["plot: rows 1-2, column 1"]
  expect layout.inside(each("side", "chart", "main.head", "")) is none
}

test "nested drawings may come in any order" {
  expect parse("a\na.b:\nc\na:\nb") == parse("a\na:\nb\na.b:\nc")
}

test "a nested drawing needs an area, and an area takes only one" {
  expect parse_refusal("a\nb:\nc") == "line 2, column 1: there's no area 'b' to hold this drawing"
  expect parse("a\na:\nb\nb:\nc") fails ParseError { line: 4, problem: :no_such_area("b"), .. }
  expect parse("a\na.a:\nb") fails ParseError { line: 2, problem: :no_such_area("a.a"), .. }
  expect parse("a\na:\nb\na.a:\nc") fails ParseError { line: 4, problem: :no_such_area("a.a"), .. }
  expect parse_refusal("a\na:\nb\n a:\nb") == "line 4, column 2: 'a' already holds a drawing"
}

test "a heading is a path alone on its line" {
  heading = each(":", "a: b", "a.:", ".a:", "a..a:", "a*2:", "a::")
  expect parse("a\n{heading}\nb") fails ParseError { line: 2, column: 1, problem: :bad_heading }
}

test "a line is a heading just if its first word ends in a colon" {
  expect parse("a main\nmain :\nc") fails ParseError { line: 2, column: 6, problem: :bad_name(":") }
  expect parse("a main\n1fr 1fr\nmain :\nc") fails ParseError {
    line: 2,
    column: 1,
    problem: :misplaced_column_sizes,
  }

  expect parse("a\nminmax(1px,1fr):\nb") fails ParseError {
    line: 2,
    column: 1,
    problem: :bad_heading,
  }
}

test "every drawing needs a row" {
  expect parse("a\n\n a:") fails ParseError { line: 3, column: 2, problem: :no_rows }
  expect parse("a:\nb") fails ParseError { line: 1, column: 1, problem: :no_rows }
}

test "a flaw in a nested drawing is reported at its place in the whole text" {
  expect parse_refusal("a\na:\n  b c b")
    == "line 3, column 7: 'b' isn't one rectangle: "
      + "it spans row 1, column 1, but is also in row 1, column 3"
}

test "all of the drawings share max_expansion" {
  expect parse("a*2\na:\nb*2", max_expansion: 3) fails ParseError {
    line: 3,
    column: 1,
    problem: :too_many_repeats(3),
  }
}

test "drawings nest a thousand deep" {
  var text = "a\n", path = "a"
  for _ in 0..1000 {
    text.add("{path}:\na\n")
    path.add(".a")
  }

  expect parse(text).nested.size == 1000
}
