// A comment hides only the rest of its own line, and never a part of a word.
import gridareas { ParseError, parse }
import ./helpers { refusal }

test refusal {
  "panel#1 panel#2\npanel#3 panel#4" => "line 1, column 1: 'panel#1' isn't a name, a size or dots"
  "go c# rust"                       => "line 1, column 4: 'c#' isn't a name, a size or dots"
  "a b#note"                         => "line 1, column 3: 'b#note' isn't a name, a size or dots"
}

test "a # begins a comment at the start of a line, or after a space or a tab" {
  blank = each(" ", "\t")
  layout = parse("{each("", "\u{feff}")}#top\na b{blank}#c d\na b{blank}# x#y")
  expect layout == parse("a b\na b")
}

test "a # after any character of any word is refused, just as a $ is" {
  text = "1.5fr minmax(9px,1fr)*2 auto\nauto*2 a b*2 ..\nb:\nc 9"
  expect refusal(text) == "accepted"

  at = each(1..=text.size)
  if text[at - 1] is ' ' | '\n' { return }
  message = refusal("{text[..at]}#{text[at..]}")
  expect message != "accepted"
  expect message == refusal("{text[..at]}${text[at..]}").replace("$", "#")
}

test "a comment can't hide a row behind a character that shows as a line break" {
  expect refusal("a b # top\u{2028}c d")
    == `line 1, column 10: a comment can't have '\u{2028}', which may show as a line break`
  expect refusal("a b\n# note\u{c}c d")
    == `line 2, column 7: a comment can't have '\u{000c}', which may show as a line break`
  expect parse("a b a\n# note\u{c}c d") fails ParseError {
    line: 1,
    column: 5,
    problem: :not_a_rectangle(_),
  }
}
