// Which words are sizes, and where in a drawing they may go.
import gridareas { ParseError, TrackSize, Unit, parse }
import ./helpers { parse_refusal }

test "sizes go along any edge, and a row without one is auto" {
  text = each(
    "200px 1fr\n60px a a\nb c",
    "a a 60px\nb c\n200px 1fr",
    "\u{feff}# A page\r\n\r\n\t200px\t1fr\r\n60px a a # The top\r\nb c auto\r\n",
  )

  grid = parse(text).grid
  expect grid.row_sizes == [:amount(60.0, :px), :auto]
  expect grid.column_sizes == [:amount(200.0, :px), :amount(1.0, :fr)]
  expect grid.areas == parse("a a\nb c").grid.areas
}

test "a bare number at the end of a row is its size, even beside a unit" {
  expect parse("60 px head\n40 px foot").grid.areas.keys() == ["px", "head", "foot"]
}

test "sizes go only on the edges, and only once" {
  expect parse("a 1fr b") fails ParseError { line: 1, column: 3, problem: :misplaced_size("1fr") }
  expect parse("1fr a auto") fails ParseError { column: 7, problem: :misplaced_size("auto"), .. }
  expect parse("a\n1fr\nb") fails ParseError { line: 2, problem: :misplaced_column_sizes, .. }
  expect parse("1fr\na\n1fr") fails ParseError { line: 3, problem: :misplaced_column_sizes, .. }
}

// The proofs take these from the code, so here they're written out from README.md.
test "each unit is spelled as README.md says" {
  symbols = Unit.all.map(unit => "{TrackSize.amount(1.5, unit)}")
  expect symbols.join(" ")
    == "1.5 1.5fr 1.5% 1.5px 1.5pt 1.5mm 1.5cm 1.5in 1.5em 1.5rem 1.5ch 1.5vw 1.5vh"
  expect parse("{symbols.join(" ")}\na*13").grid.column_sizes
    == Unit.all.map(unit => TrackSize.amount(1.5, unit))
}

test "a floor goes wherever a size does, and takes a count" {
  size = TrackSize.minmax(2.0, :em, 1.0)
  rows = parse(each("a b minmax(2em,1fr)*2", "minmax(2em,1fr)*2 a b"))
  expect rows.grid.row_sizes == [size, size]
  expect rows.draw() == "minmax(2em,1fr)  a  b\nminmax(2em,1fr)  a  b\n"
  expect parse(rows.draw()) == rows

  columns = parse(each("minmax(2em,1fr)*2\na b", "a b\nminmax(2em,1fr)*2"))
  expect columns.grid.column_sizes == [size, size]
  expect parse(columns.draw()) == columns
}

test "any other word that begins minmax( is a bad size" {
  word = each(
    "minmax(1fr,100px)",
    "minmax(auto,1fr)",
    "minmax(1px,2px)",
    "minmax(100px, 1fr)",
    "minmax(1fr,1fr)",
    "minmax(1px,auto)",
    "minmax(1px,1)",
    "minmax(-1px,1fr)",
    "minmax(1e999px,1fr)",
    "minmax(1px,1fr,1fr)",
    "minmax(1px,1fr",
    "minmax(1px,1fr))",
    "minmax(minmax(1px,1fr),1fr)",
    "minmax(2*8px,1fr)",
    "minmax(1fr)",
    "minmax(,1fr)",
    "minmax()",
    "minmax(",
  )

  text = each("1fr {word}\na b", "a b {word}", "a b {word} c", "    {word} a")
  expect parse(text) fails ParseError { line: 1, column: 5, problem: :bad_size(_) }
  expect parse_refusal(text).ends_with("such as minmax(150px,1fr)")
}

expect parse_refusal("minmax(1fr,1px) a")
  == "line 1, column 1: 'minmax(1fr,1px)' isn't a fixed size and then an fr, "
    + "in one word such as minmax(150px,1fr)"

test "a good floor in a bad place, or with a bad count, is refused as any size is" {
  expect parse("a minmax(1px,1fr) b") fails ParseError { problem: :misplaced_size(_), .. }
  expect parse("minmax(1px,1fr)*0 a") fails ParseError { problem: :bad_count(_), .. }
}

// CSS has sizes that the package doesn't, and two of them are spelled like names.
test "min-content and max-content are refused where they stand" {
  (text, line, column, word) = each(
    ("min-content max-content\na b", 1, 1, "min-content"),
    ("1fr min-content\na b", 1, 5, "min-content"),
    ("a b max-content*2", 1, 5, "max-content"),
  )

  expect parse_refusal(text)
    == "line {line}, column {column}: "
      + "the size '{word}' isn't supported, so use one such as auto, 1fr, 200px or 25%"
}

// These are the ways to size a track in CSS that README.md doesn't list.
const unsupported: List<Text> = [
  "min-content", "max-content", "fit-content(200px)", "minmax(min-content,1fr)",
  "minmax(9px,max-content)", "minmax(auto,1fr)", "repeat(2,1fr)", "calc(9px)", "var(--side)",
  "2vmin",
]

// The ? stands in each place that a size or a cell can have.
const places: List<Text> = [
  "? 1fr 1fr\na b c", "1fr ? 1fr\na b c", "1fr 1fr ?\na b c", "a b c\n1fr 1fr ?", "? a", "a ?",
  "a ? b", "1fr a ?", "? a 1fr", "1fr ? a", "a\na:\n?\nb", "a\na:\nb ?",
]

test "a size of CSS's that the package lacks is refused, wherever it's put" {
  size = unsupported[each(0..unsupported.size)]
  place = places[each(0..places.size)]
  above = place.cut('?').0.split('\n').list()
  _ = parse(place.replace("?", size + each("", "*2"))) catch e {
    expect e.line == above.size
    if size.ends_with("-content") {
      expect e.column == above[above.size - 1].size + 1 and e.problem == :bad_size(size)
    }

    return
  }

  panic("it was accepted")
}

test "a line with min-content isn't taken for column sizes that are out of place" {
  text = each("a b\n1fr min-content\nc d", "1fr 1fr\n1fr min-content\na b")
  expect parse(text) fails ParseError { line: 2, column: 5, problem: :bad_size("min-content") }
}

test "min-content with a bad count is refused for its count" {
  expect parse("a min-content*0") fails ParseError { line: 1, column: 3, problem: :bad_count(_) }
}
