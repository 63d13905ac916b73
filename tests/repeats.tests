import gridareas { ParseError, parse }
import ./helpers { parse_refusal }

test "a count repeats a name, a dot or a column's size" {
  expect parse("9px 1fr*3\nhead*4\nside .*2 main*1")
    == parse("9px 1fr 1fr 1fr\nhead head head head\nside . . main")
}

test "a count on a row's size repeats the row" {
  expect parse("1fr*3 side main*2") == parse("1fr side main main\n".repeat(3))
  expect parse("a b auto*2\nc c") == parse("a b\na b\nc c")
}

test "a count is a whole number from 1, and follows its word" {
  word = each("a*0", "a*", "a*-1", "a*+1", "a*1.5", "a*b", "a*2*2", "*3", "1fr*0")
  expect parse("b {word}") fails ParseError { line: 1, column: 3, problem: :bad_count(word) }
}

test "a flaw among repeats is reported at the word that made its cell" {
  expect parse_refusal("1fr*3 a*4 x\n2fr*2 a*2 b*2 y")
    == "line 2, column 11: 'a' isn't one rectangle: "
      + "it spans rows 1-5, columns 1-4, but is missing from row 4, column 3"
}

// Each is as many bytes longer when it's written out, with a space or a newline after each word.
const expansions: List<(Text, Size)> = [
  ("head*3", 10),
  ("1fr*2\na b", 4),
  ("1fr*3 a b", 16),
  ("1fr*2 ab*2", 13),
  ("a*2\nb*2", 4),
]

test "repeats may add exactly max_expansion bytes" {
  (text, bytes) = each(expansions)
  expect parse(text, max_expansion: bytes) == parse(text)
  expect parse(text, max_expansion: bytes - 1) fails ParseError {
    problem: :too_many_repeats(_),
    ..,
  }
}

test "a drawing that's written in full is never too large" {
  expect parse("1fr 1fr\n1fr a*1 b", max_expansion: 0).grid.areas.size == 2
}

test "a huge count is refused before anything is made" {
  text = each("a*99999999999", "a*{"9".repeat(30)}", "1fr*99999999999\na", "1fr*99999 a*99999")
  expect parse_refusal(text)
    == "line 1, column 1: written out, the repeats would add over 10,000,000 bytes (max_expansion)"
}

table Cell | text: Str {
  dot      | "."
  dots     | "..."
  short    | "a"
  wide     | "图表"
}

type Count = Int where 1 <= it <= 12
type Edge = bare | left(Count) | right(Count)
type Runs = List<(Cell, Count)> where 1 <= it.size <= 3

// A drawing with one line of cells, and perhaps one of column sizes.
type Strip { runs: Runs, edge: Edge, has_ruler: Bool }
type Strips = List<Strip> where 1 <= it.size <= 3

type Style = counted | once | in_full

// Each word has a space after it, and the caller ends the line.
fn Style.word(self, word: Str, count: Int) -> Text {
  match self {
    :counted => "{word}*{count} "
    :once => "{word} "
    :in_full => "{word} ".repeat(count)
  }
}

fn Strip.text(self, style: Style) -> Text {
  var cells = "", ruler = ""
  for at, (cell, count) in @runs {
    cells.add(style.word(if cell is :dot | :dots { cell.text } else { "{cell.text}{at}" }, count))
    if @has_ruler { ruler.add(style.word("25%", count)) }
  }

  rows = match @edge {
    :bare => cells
    :left(count) if style is :in_full => "1fr {cells}\n".repeat(count)
    :right(count) if style is :in_full => "{cells}auto \n".repeat(count)
    :left(count) => style.word("1fr", count) + cells
    :right(count) => cells + style.word("auto", count)
  }

  "{ruler}\n{rows}\n"
}

fn text_of(strips: [Strip], style: Style) -> Text {
  var text = "n0 n1 n2\n"
  for at, strip in strips { text.add("n{at}:\n{strip.text(style)}") }
  text
}

test "max_expansion counts just the bytes that writing the repeats out adds" (strips: Strips) {
  text = text_of(strips, :counted)
  in_full = text_of(strips, :in_full)
  added = in_full.replace("\n", "").size - text_of(strips, :once).replace("\n", "").size
  expect parse(text, max_expansion: added) == parse(in_full, max_expansion: 0)
  if added > 0 {
    limit = each(0, added / 2, added - 1)
    expect parse(text, limit) fails ParseError { problem: :too_many_repeats(limit), .. }
  }
}
