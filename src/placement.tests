fn columns(text: Str) -> Range? { read_placement(text).columns }

expect columns("main") == :area("main")
expect columns("column -1") == :track(-1)
expect columns("from side-end") == :after(:named("side-end"), 1)
expect columns("to 3") == :before(:numbered(3), 1)
expect columns("from side-end span 2") == :after(:named("side-end"), 2)
expect columns("columns from 2 to -1") == :between(:numbered(2), :numbered(-1))
expect columns("to main-end span 2") == :before(:named("main-end"), 2)
expect columns("  span 2\tto main-end ") == :before(:named("main-end"), 2)

test "the axes may come in either order" {
  text = each("row 2, columns main", "main,rows 2")
  expect read_placement(text) == Placement { rows: :track(2), columns: :area("main") }
}

test "an area may be named after a keyword" {
  name = each("row", "columns", "from", "to", "span")
  expect read_placement(name) == Placement { columns: :area(name) }
  expect read_placement("rows {name}") == Placement { rows: :area(name) }
}

test "an axis is given only once" {
  expect read_placement("row 1, rows 2") fails :axis_twice(:row)
  expect read_placement("main, side") fails :axis_twice(:column)
}

test "what isn't a placement is refused" {
  text =
    each("", "a b", "span 2", "from 1 span", "from 1 span -1", "from 1 to 2 span 1", "1.5", "--1")
  expect read_placement(text) fails :malformed(text)
  expect read_placement("row 1, {text}") fails :malformed(text)
}

// Each keyword is a name too. The numbers have two digits, so that their base matters.
const odd_names: List<Str> = ["from", "to", "span", "row", "columns", "a-end"]
const vocabulary: List<Str> = odd_names + ["12", "-10", "1.5"]

// Writes out README.md's forms with every word of the vocabulary that fits.
fn all_ranges() -> List<(Text, Range)> {
  var lines: List<(Str, Line)> = [("12", :numbered(12)), ("-10", :numbered(-10))]
  var ranges: List<(Text, Range)> = [("12", :track(12)), ("-10", :track(-10))]
  for name in odd_names {
    lines.push((name, :named(name)))
    ranges.push((name, :area(name)))
  }

  for (word, line) in lines {
    ranges.push(("from {word}", :after(line, 1)))
    ranges.push(("from {word} span 12", :after(line, 12)))
    ranges.push(("to {word}", :before(line, 1)))
    ranges.push(("to {word} span 12", :before(line, 12)))
    ranges.push(("span 12 to {word}", :before(line, 12)))
    for (last, end) in lines { ranges.push(("from {word} to {last}", :between(line, end))) }
  }

  ranges
}

// Every good placement of one axis.
fn all_parts() -> Map<Text, Placement> {
  var parts = Map<Text, Placement>()
  for (text, range) in all_ranges() {
    parts[text] = Placement { columns: range }
    parts["columns {text}"] = Placement { columns: range }
    parts["row {text}"] = Placement { rows: range }
  }

  parts
}

fn compare(text: Str, parts: Map<Text, Placement>) {
  if parts.get(text) is some(placement) {
    expect (text, read_placement(text)) == (text, placement)
  } else {
    expect read_placement(text) fails :malformed(text)
  }
}

test "up to five words are read as README.md says, or else refused" {
  parts = all_parts()
  count = each(1..=5)
  base = vocabulary.size
  for code in 0..base.pow(count) {
    compare(List.filled_by(count, at => vocabulary[code / base.pow(at) % base]).join(" "), parts)
  }
}

test "no word before or after a placement is passed over" {
  parts = all_parts()
  for text, _ in parts {
    for word in vocabulary {
      compare("{word} {text}", parts)
      compare("{text} {word}", parts)
    }
  }
}

test "each form goes with another axis, and no third part is passed over" {
  for (text, range) in all_ranges() {
    expect read_placement("rows {text}, 3") == Placement { rows: range, columns: :track(3) }
    expect read_placement("row 3, column {text}") == Placement { rows: :track(3), columns: range }
    expect read_placement("row 3, 3, {text}") fails :axis_twice(:column)
    expect read_placement("rows {text}, 3, 1.5") fails :malformed("1.5")
  }
}
