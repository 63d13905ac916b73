// Finds the characters that would let a comment hide what an editor shows as another row.
import ./problems { ParseError }
import ./words { Word, comments_in, lines_in, unmarked }

// Returns an error for the first such character in these comments.
pub fn first_break(comments: [Word]) -> ParseError? {
  claim (result is not none) == comments.any(comment => has_break(comment.text))
  claim if result is some(error) { error.problem is :break_in_comment(_) }

  for comment in comments {
    var column = Int(comment.column)
    for c in comment.text.chars {
      if c is '\u{b}' | '\u{c}' | '\u{85}' | '\u{2028}' | '\u{2029}' {
        return ParseError { line: comment.line, column, problem: :break_in_comment(c) }
      }

      column += 1
    }
  }

  none
}

// The claims are written in these terms.

pub spec fn hides_a_break(text: [u8]) -> Bool {
  comments_in(lines_in(unmarked(text))).any(comment => has_break(comment))
}

// It has something that an editor may show as a line break.
pub spec fn has_break(comment: [u8]) -> Bool {
  any code in utf8_chars(comment) { code is 0x0b | 0x0c | 0x85 | 0x2028 | 0x2029 }
}
