// Compares `parse` with the plain version: each grid's cells and sizes, or where the error is.
import gridareas { Cell, Grid, parse }
import ./plain { plain_outcome }

fn outcome(text: Str) -> Text {
  layout = parse(text) catch e {
    cell = if e.problem is :not_a_rectangle(flaw) { " at {flaw.cell}" } else { "" }
    return "{e.line}:{e.column} {e.problem.name}{cell}"
  }

  ([described("", layout.grid)] + layout.nested.map(described)).join("\n")
}

fn described(path: Str, grid: Grid) -> Text {
  names = List.filled_by(grid.count(:row), y => {
    List.filled_by(grid.count(:column), x => {
      copy grid.name_at(Cell { row: y + 1, column: x + 1 }) else "."
    })
  })

  row_sizes = grid.row_sizes.map(size => "{size}")
  "{path}: {row_sizes} {grid.column_sizes.map(size => "{size}")} {names}"
}

fn compare(text: Str) { expect (text, outcome(text)) == (text, plain_outcome(text)) }

// Tries every way to choose `count` of the lines, in any order and with repeats.
fn compare_all(above: Str, lines: [Text], count: Size) {
  for code in 0..lines.size.pow(count) {
    chosen = List.filled_by(count, at => lines[code / lines.size.pow(at) % lines.size])
    compare(above + chosen.join("\n"))
  }
}

test "every short drawing agrees with the plain version" {
  lines: List<Text> = [
    "a a", "a b", "b a", ". b", "2fr*2 a .", "b*2 1fr", "a", "a b,", "1fr*2", "3fr",
  ]
  compare_all("", lines, each(0..5))
}

test "every short run of headings agrees with the plain version" {
  lines: List<Text> = [
    "a:\nb", "a:\nc", "a:\nb c b", "a: b", "a.b:\nc", "a.b:", "a.b.c:\nc,", "b:\nb", ".a:",
  ]
  compare_all("a\n", lines, each(0..5))
}

test "every short text with a break in a comment agrees with the plain version" {
  lines: List<Text> = [
    "#\u{c}b",
    "b #\u{85}",
    "b c b #\u{b}",
    "1fr #\u{2028}b",
    "a: #\u{2029}b",
    "a.b: #\u{c}",
    "a:",
    "a.b:\nc",
    "a",
    "b,",
  ]
  compare_all(each("", "a\n"), lines, each(1..5))
}

table Word  | text: Str {
  name      | "a"
  names     | "é*2"
  dots      | "..."
  size      | "1fr"
  sizes     | "auto*2"
  bad_name  | "a,"
  bad_size  | "1rf"
  bad_count | "a*0"
  bad_sizes | "2fr*"
  no_word   | "*2"
  floor     | "minmax(9px,1fr)"
  bad_floor | "minmax(9px,"
  starred   | "minmax(2*9px,1fr)"
  css_only  | "max-content"
  hashed    | "a#a"
  comment   | "#a"
}

test "every short line agrees with the plain version" {
  words = [each(Word.all), each(Word.all), each(Word.all)].map(word => word.text).join(" ")
  compare("{words}\nb*3")
  compare("b*3\n{words}")
  compare("b*3\n{words}\nc*3")
}

// The names are one to four bytes long, so a column that counted bytes would be wrong.
table Name | text: Str {
  a        | "a"
  e        | "é"
  tu       | "图图"
  long     | "𐐀"
  empty    | ".."
}

table Gap | text: Str {
  space   | " "
  spaces  | "   "
  tab     | "\t "
}

table Break | text: Str {
  plain     | "\n"
  windows   | "\r\n"
  mac       | "\r"
  mixed     | " # a\r\r\n# a\n\r"
  blank     | "\n \n\t"
  comment   | "\t# é a\n  # 1fr\n "
}

type Few = Int where 1 <= it <= 3
type Edge = bare | left(Few) | right(Few)

// Where `is_joined`, neighbors with the same name are written as one word with a count.
type Line { names: [Name; 4], is_joined: Bool, edge: Edge, gap: Gap, end: Break }

fn Line.text(self) -> Text {
  var words = List<Text>()
  if @edge is :left(count) { words.push("1fr*{count}") }
  for run in @names.chunks_by(name => name) {
    word = run[0].text
    if @is_joined { words.push("{word}*{run.size}") } else { words.grow_by(run.size, word) }
  }

  if @edge is :right(count) { words.push("2fr*{count}") }
  words.join(@gap.text) + @end.text
}

type Lines = List<Line> where 1 <= it.size <= 5

test "an error's line and column are those of the word for its cell" (lines: Lines) {
  above = each("", "\u{feff}", "# a\n1fr*4\n", "a\r\n\n a:\n", "a b\nb:\nb*2 1fr*2\na: # a\n")
  compare(above + lines.map(line => line.text()).join("") + each("", "a,"))
}
