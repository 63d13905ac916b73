// Finds the characters that would let a comment hide what an editor shows as another row.
import ./problems { ParseError }
import ./words { has_hidden_break, hides_a_break, lines_in, split_lines, unmarked }

// Returns an error for the first such character on each line that has one, from the top.
pub fn breaks_in_comments(text: Str) -> List<ParseError> {
  claim result.is_empty() == not hides_a_break(text)
  claim are_by_line(result)

  var errors = List<ParseError>()
  for index, line in split_lines(text.trim_prefix("\u{feff}")) {
    invariant errors.is_empty()
      == not lines_in(unmarked(text))[..index].any(each => has_hidden_break(each))
    invariant are_by_line(errors) and every error in errors { error.line <= index }

    if first_break(line) is some((mark, column)) {
      errors.push(ParseError { line: index + 1, column, problem: :break_in_comment(mark) })
    }
  }

  errors
}

// Returns the character and its column. A # that doesn't begin a comment is in a bad word, and that
// word is reported ahead of anything that's found after it.
fn first_break(line: Str) -> (Char, Int)? {
  claim (result is not none) == has_hidden_break(line)

  (before, after) = line.cut('#')
  comment = try after
  var column = before.char_count() + 1
  for c in comment.chars {
    column += 1
    if c is '\u{b}' | '\u{c}' | '\u{85}' | '\u{2028}' | '\u{2029}' { return (c, column) }
  }

  none
}

pub spec fn are_by_line(errors: [ParseError]) -> Bool {
  every later, error in errors {
    error.line >= 1
      and error.problem is :break_in_comment(_)
      and every earlier in errors[..later] { earlier.line < error.line }
  }
}
