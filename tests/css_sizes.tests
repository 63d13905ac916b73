// CSS has sizes that the package doesn't, and two of them are spelled like names.
import gridareas { ParseError, parse }
import ./helpers { parse_refusal }

test "min-content and max-content are refused where they stand" {
  (text, line, column, word) = each(
    ("min-content max-content\na b", 1, 1, "min-content"),
    ("1fr min-content\na b", 1, 5, "min-content"),
    ("a b max-content*2", 1, 5, "max-content"),
  )

  expect parse_refusal(text)
    == "line {line}, column {column}: "
      + "the size '{word}' isn't supported, so use one such as auto, 1fr, 200px or 25%"
}

test "a change refuses them as names" {
  name = each("min-content", "max-content")
  layout = parse("a b\na:\nc")
  expect layout.with_name(name, "b") fails :bad_name(_)
  expect layout.with_name_inside("a", name, "c") fails :bad_name(_)
}

test "words that are only like them are still names" {
  expect parse("min-content-box Max-content content").grid.areas.keys()
    == ["min-content-box", "Max-content", "content"]
}

// These are the ways to size a track in CSS that README.md doesn't list.
const unsupported: List<Text> = [
  "min-content", "max-content", "fit-content(200px)", "minmax(min-content,1fr)",
  "minmax(9px,max-content)", "minmax(auto,1fr)", "repeat(2,1fr)", "calc(9px)", "var(--side)",
  "2vmin",
]

// The ? stands in each place that a size or a cell can have.
const places: List<Text> = [
  "? 1fr 1fr\na b c", "1fr ? 1fr\na b c", "1fr 1fr ?\na b c", "a b c\n1fr 1fr ?", "? a", "a ?",
  "a ? b", "1fr a ?", "? a 1fr", "1fr ? a", "a\na:\n?\nb", "a\na:\nb ?",
]

test "a size of CSS's that the package lacks is refused, wherever it's put" {
  size = unsupported[each(0..unsupported.size)]
  place = places[each(0..places.size)]
  above = place.cut('?').0.split('\n').list()
  _ = parse(place.replace("?", size + each("", "*2"))) catch e {
    expect e.line == above.size
    if size.ends_with("-content") {
      expect e.column == above[above.size - 1].size + 1 and e.problem == :bad_size(size)
    }

    return
  }

  panic("it was accepted")
}

test "a line with one of them isn't taken for column sizes that are out of place" {
  text = each("a b\n1fr min-content\nc d", "1fr 1fr\n1fr min-content\na b")
  expect parse(text) fails ParseError { line: 2, column: 5, problem: :bad_size("min-content") }
}

test "a heading or a placement that names a size finds no such area" {
  size = each("auto", "min-content", "max-content")
  expect parse_refusal("a\n{size}:\nb")
    == "line 2, column 1: there's no area '{size}' to hold this drawing"
  message = "{parse("a b").grid.place(size)}" catch e { "{e}" }
  expect message == "there's no area '{size}'"
}

test "with a bad count, it's the count that's reported" {
  expect parse("a min-content*0") fails ParseError { line: 1, column: 3, problem: :bad_count(_) }
}
