// Reading and drawing sizes such as minmax(150px,1fr).
import gridareas { ParseError, TrackSize, parse }
import ./helpers { parse_refusal }

test "a floor goes wherever a size does, and takes a count" {
  size = TrackSize.minmax(2.0, :em, 1.0)
  rows = parse(each("a b minmax(2em,1fr)*2", "minmax(2em,1fr)*2 a b"))
  expect rows.grid.row_sizes == [size, size]
  expect rows.draw() == "minmax(2em,1fr)  a  b\nminmax(2em,1fr)  a  b\n"
  expect parse(rows.draw()) == rows

  columns = parse(each("minmax(2em,1fr)*2\na b", "a b\nminmax(2em,1fr)*2"))
  expect columns.grid.column_sizes == [size, size]
  expect parse(columns.draw()) == columns
}

test "any other word that begins minmax( is a bad size" {
  word = each(
    "minmax(1fr,100px)",
    "minmax(auto,1fr)",
    "minmax(1px,2px)",
    "minmax(100px, 1fr)",
    "minmax(1fr,1fr)",
    "minmax(1px,auto)",
    "minmax(1px,1)",
    "minmax(-1px,1fr)",
    "minmax(1e999px,1fr)",
    "minmax(1px,1fr,1fr)",
    "minmax(1px,1fr",
    "minmax(1px,1fr))",
    "minmax(minmax(1px,1fr),1fr)",
    "minmax(2*8px,1fr)",
    "minmax(1fr)",
    "minmax(,1fr)",
    "minmax()",
    "minmax(",
  )

  text = each("1fr {word}\na b", "a b {word}", "a b {word} c", "    {word} a")
  expect parse(text) fails ParseError { line: 1, column: 5, problem: :bad_size(_) }
  expect parse_refusal(text).ends_with("such as minmax(150px,1fr)")
}

expect parse_refusal("minmax(1fr,1px) a")
  == "line 1, column 1: 'minmax(1fr,1px)' isn't a fixed size and then an fr, "
    + "in one word such as minmax(150px,1fr)"

test "a good floor in a bad place, or with a bad count, is refused as any size is" {
  expect parse("a minmax(1px,1fr) b") fails ParseError { problem: :misplaced_size(_), .. }
  expect parse("minmax(1px,1fr)*0 a") fails ParseError { problem: :bad_count(_), .. }
}

expect parse("minmax b").grid.areas.keys() == ["minmax", "b"]
