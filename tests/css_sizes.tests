// CSS has sizes that the package doesn't, and two of them are spelled like names.
import gridareas { ParseError, parse }
import ./helpers { refusal }

test "min-content and max-content are refused where they stand" {
  (text, line, column, word) = each(
    ("min-content max-content\na b", 1, 1, "min-content"),
    ("1fr min-content\na b", 1, 5, "min-content"),
    ("a b max-content*2", 1, 5, "max-content"),
  )

  expect refusal(text)
    == "line {line}, column {column}: "
      + "the size '{word}' isn't supported, so use one such as auto, 1fr, 200px or 25%"
}

test "a change refuses them as names" {
  name = each("min-content", "max-content")
  layout = parse("a b\na:\nc")
  expect layout.with_name(name, "b") fails :bad_name(_)
  expect layout.with_name_inside("a", name, "c") fails :bad_name(_)
}

test "words that are only like them are still names" {
  expect parse("min-content-box Max-content content").grid.areas.keys()
    == ["min-content-box", "Max-content", "content"]
}
