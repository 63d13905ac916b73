fn columns(text: Str) -> Range? { read_placement(text).columns }

expect columns("main") == :area("main")
expect columns("column -1") == :track(-1)
expect columns("from side-end") == :after(:named("side-end"), 1)
expect columns("to 3") == :before(:numbered(3), 1)
expect columns("from side-end span 2") == :after(:named("side-end"), 2)
expect columns("columns from 2 to -1") == :between(:numbered(2), :numbered(-1))
expect columns("to main-end span 2") == :before(:named("main-end"), 2)
expect columns("  span 2\tto main-end ") == :before(:named("main-end"), 2)

test "the axes may come in either order" {
  text = each("row 2, columns main", "main,rows 2")
  expect read_placement(text) == Placement { rows: :track(2), columns: :area("main") }
}

test "an area may be named after a keyword" {
  name = each("row", "columns", "from", "to", "span")
  expect read_placement(name) == Placement { columns: :area(name) }
  expect read_placement("rows {name}") == Placement { rows: :area(name) }
}

test "an axis is given only once" {
  expect read_placement("row 1, rows 2") fails :axis_twice(:row)
  expect read_placement("main, side") fails :axis_twice(:column)
}

test "what isn't a placement is refused" {
  text =
    each("", "a b", "span 2", "from 1 span", "from 1 span -1", "from 1 to 2 span 1", "1.5", "--1")
  expect read_placement(text) fails :malformed(text)
  expect read_placement("row 1, {text}") fails :malformed(text)
}
