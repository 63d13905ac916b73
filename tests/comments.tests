// A comment hides only the rest of its own line, and never a part of a word.
import gridareas { ParseError, parse }
import unicode
import ./helpers { parse_refusal }
import ./plans { LayoutPlan }

test parse_refusal {
  "panel#1 panel#2\npanel#3 panel#4" => "line 1, column 1: 'panel#1' isn't a name, a size or dots"
  "go c# rust"                       => "line 1, column 4: 'c#' isn't a name, a size or dots"
  "a b#note"                         => "line 1, column 3: 'b#note' isn't a name, a size or dots"
}

test "a # begins a comment at the start of a line, or after a space or a tab" {
  blank = each(" ", "\t")
  layout = parse("{each("", "\u{feff}")}#top\na b{blank}#c d\na b{blank}# x#y")
  expect layout == parse("a b\na b")
}

test "a # after any character of any word is refused, just as a $ is" {
  text = "1.5fr minmax(9px,1fr)*2 auto\nauto*2 a b*2 ..\nb:\nc 9"
  expect parse_refusal(text) == "accepted"

  at = each(1..=text.size)
  if text[at - 1] is ' ' | '\n' { return }
  message = parse_refusal("{text[..at]}#{text[at..]}")
  expect message != "accepted"
  expect message == parse_refusal("{text[..at]}${text[at..]}").replace("$", "#")
}

test "a comment doesn't hide the rows after a carriage return" {
  expect parse("head head # The top\rside main").grid == parse("head head\nside main").grid
}

test "comments and line endings don't change a layout" (plan: LayoutPlan, mix: u8) {
  comment = each("", " #", "\t#a", " # a b")
  endings: List<Text> = ["\n", "\r\n", "\r"]
  var text = ""
  for at, line in plan.text().lines() {
    text.add("{line}{comment}{endings[(Int(mix) + at * (Int(mix) / 3)) % 3]}")
  }

  expect parse(text) == parse(plan.text())
}

test "a comment can't hide a row behind a character that shows as a line break" {
  expect parse_refusal("a b # top\u{2028}c d")
    == `line 1, column 10: a comment can't have '\u{2028}', which may show as a line break`
  expect parse_refusal("a b\n# note\u{c}c d")
    == `line 2, column 7: a comment can't have '\u{000c}', which may show as a line break`
  expect parse("a b a\n# note\u{c}c d") fails ParseError {
    line: 1,
    column: 5,
    problem: :not_a_rectangle(_),
  }
}

// Whether Unicode says that a line has to break after this character.
fn breaks_line(c: Char) -> Bool {
  c is '\n'..='\r' | '\u{85}' or unicode.category(c) is :line_separator | :paragraph_separator
}

test "a comment may have any character, but none that breaks a line hides what follows it" {
  for code in 0..0x110000 {
    c = Char.of(u32(code)) else continue
    rows = parse("a # é{c}b").grid.count(:row) catch e {
      expect breaks_line(c) and e.line == 1 and e.column == 6
      expect "{e}".contains("'\\u\{{code.hex(4)}}'")
      continue
    }

    expect (c, rows) == (c, if breaks_line(c) { 2 } else { 1 })
  }
}

// Each ~ stands for the character.
test "the error points to the first such character, if nothing before it is wrong" {
  (text, line, column) = each(
    ("\u{feff}#~~\na", 1, 2),
    ("a\r\n\r# 图~\n#~\nb,", 3, 4),
    ("1fr 1fr #~\na b", 1, 10),
    ("a b 1fr #~", 1, 10),
    ("a b\n1fr 1fr\n#~", 3, 2),
    ("a\na: #~\nb", 2, 5),
    ("a #~\na:\nb,", 1, 4),

    // These would be refused further up, for lacking just what the comment hides.
    ("#~a b", 1, 2),
    ("1fr #~a", 1, 6),
    ("a\na:\n#~b", 3, 2),
    ("a\na.b:\nc\na:\nd #~b", 5, 4),
  )

  mark = each("\u{b}", "\u{c}", "\u{85}", "\u{2028}", "\u{2029}")
  expect parse_refusal(text.replace("~", mark))
    .starts_with("line {line}, column {column}: a comment")
}

test "a mistake before such a character is still the one that's reported" {
  text = each(
    "a b, #~",
    "a b# #~",
    "a b#~c",
    "a~b #~",
    "a b a #~",
    "a b\nc #~",
    "1fr\na b #~",
    "a\nb: #~\nc",
    "a\na: b #~\nc",
    "a b\na:\nb: #~\nc",
    "a\na.b:\nc\na:\nd\na.d: #~\ne",
  )

  message = parse_refusal(text.replace("~", "\u{2028}"))
  expect message != "accepted" and not message.contains("a comment can't")
  expect message == parse_refusal(text.replace(" #~", "").replace("~", "\u{2028}"))
}

test "too many repeats are reported ahead of such a character only if they come before it" {
  expect parse("a*99999999999 #\u{2028}") fails ParseError {
    line: 1,
    column: 1,
    problem: :too_many_repeats(_),
  }

  expect parse("a\na:\nb #\u{2028}\nb*99999999999") fails ParseError {
    line: 3,
    column: 4,
    problem: :break_in_comment(_),
  }
}
