// Each text here has two or more mistakes.
import gridareas { ParseError, parse }
import ./helpers { parse_refusal }

test "a flaw is reported ahead of any mistake on a later line" {
  later = each("c d", "c d e,", "c d*0", "c 1fr d", "1fr\nc d e", "1fr 1fr", "c*99999999999")
  expect parse("a b a\n{later}") fails ParseError {
    line: 1,
    column: 5,
    problem: :not_a_rectangle(_),
  }
}

test "a bad line is reported ahead of a flaw below it" {
  expect parse("a b\nc d,\nb a") fails ParseError { line: 2, column: 3, problem: :bad_name("d,") }
  expect parse("a b\nc\nb a") fails ParseError { line: 2, column: 1, problem: :uneven_row(_) }
}

test "column sizes on top are compared with the first row before any other is read" {
  text = each("1fr\na b\nc", "1fr\na b\nc d,", "1fr\na b a", "1fr\na b\n1fr 1fr")
  expect parse(text) fails ParseError { line: 1, column: 1, problem: :uneven_column_sizes(_) }
}

test "of the bad words on a line, the leftmost is reported" {
  text = each("a, b*0", "a, 1rf", "a, b 1fr*0", "1rf a,", "1rf 2fr*0\na b", "a*0 b,")
  expect parse(text) fails ParseError { line: 1, column: 1, .. }
}

test "a line's words come before its length, and its length before its shape" {
  expect parse("a b\nb a c,") fails ParseError { line: 2, column: 5, problem: :bad_name("c,") }
  expect parse("a b\nb a c") fails ParseError { line: 2, column: 1, problem: :uneven_row(_) }
}

// The bad word may be just what's missing.
test "a line isn't blamed for disagreeing with one that can't be read" {
  expect parse("1fr\na b,") fails ParseError { line: 2, column: 3, problem: :bad_name("b,") }
  expect parse("\n3d") fails ParseError { line: 2, column: 1, problem: :bad_size("3d") }
}

test "a bad heading isn't reported ahead of a mistake above it" {
  expect parse("a b a\nb: c") fails ParseError { line: 1, column: 5, problem: :not_a_rectangle(_) }
  expect parse("a\na:\nb,\na..b:") fails ParseError { line: 3, column: 1, problem: :bad_name("b,") }
}

test "a heading with no area is reported ahead of any mistake below it" {
  text = each(
    "a\nb:\nc,",
    "a\nb:\nc\na: d",
    "a\na.b:\nc d c",
    "a\na.b:\nc,\na:\nd",  // The parent that lacks it comes after the other mistake.
  )

  expect parse(text) fails ParseError { line: 2, column: 1, problem: :no_such_area(_) }
}

test "a heading isn't blamed when it's the parent's drawing that's wrong" {
  expect parse("a\na.b:\nc\na:\nb,") fails ParseError { line: 5, problem: :bad_name("b,"), .. }
  expect parse("a\na.b:\nc\na: b") fails ParseError { line: 4, problem: :bad_heading, .. }
  expect parse("a\na.b:\nc,\na:\nb,") fails ParseError { line: 3, problem: :bad_name("c,"), .. }
}

test "a heading isn't blamed when its parent is drawn twice" {
  expect parse_refusal("a\na.b:\nc\na:\nd\na:\ne")
    == "line 6, column 1: 'a' already holds a drawing"
}
