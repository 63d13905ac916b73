// Why a drawing is refused, and where.
import ./shapes { Flaw }
import ./sizes { is_unsupported_size, looks_like_minmax }
import ./words { Word, quoted }

// The line and the column are in the text, and not in the grid. Both count from 1, and the column
// counts characters.
pub data ParseError { line: Int, column: Int, problem: Problem }

pub data Mismatch { expected: Int, found: Int }

pub type Problem =
  | no_rows
  | bad_name(Text)
  | bad_size(Text)
  | bad_count(Text)
  | too_many_repeats(Size)
  | misplaced_size(Text)
  | misplaced_column_sizes
  | uneven_row(Mismatch)
  | uneven_column_sizes(Mismatch)
  | not_a_rectangle(Flaw)
  | bad_heading
  | no_such_area(Text)
  | drawn_twice(Text)
  | break_in_comment(Char)

internal fn error_at(word: Word, take problem: Problem) -> ParseError {
  ParseError { line: word.line, column: word.column, problem }
}

ParseError is Shown {
  fn text(self) -> Text { "line {@line}, column {@column}: {@problem}" }
}

Problem is Shown {
  fn text(self) -> Text {
    match self {
      :no_rows => "a drawing needs at least one row of cells"
      :bad_name(word) => "{quoted(word)} isn't a name, a size or dots"
      :bad_size(word) if looks_like_minmax(word) =>
        "{quoted(word)} isn't a fixed size and then an fr, in one word such as minmax(150px,1fr)"
      :bad_size(word) if is_unsupported_size(word) =>
        "the size {quoted(word)} isn't supported, so use one such as auto, 1fr, 200px or 25%"
      :bad_size(word) => "{quoted(word)} isn't a size, such as auto, 1fr, 200px or 25%"
      :bad_count(word) => "{quoted(word)} isn't a word with a count of 1 or more, such as head*3"
      :too_many_repeats(limit) =>
        "written out, the repeats would add over {limit.with_commas()} bytes (max_expansion)"
      :misplaced_size(word) => "{quoted(word)} is a size, and a row takes only one, at either end"
      :misplaced_column_sizes => "column sizes go on one line, above or below all of the rows"
      :uneven_row(cells) =>
        "this row has {cells.found.with_noun("cell", "cells")}, but the first has {cells.expected}"
      :uneven_column_sizes(sizes) => {
        columns = sizes.expected.with_noun("column", "columns")
        "{sizes.found.with_noun("size", "sizes")} given for {columns}"
      }
      :not_a_rectangle(flaw) => {
        fault = match flaw.kind {
          :hole => "is missing from"
          :stray => "is also in"
        }

        "{quoted(flaw.name)} isn't one rectangle: it spans {flaw.outline}, but {fault} {flaw.cell}"
      }
      :bad_heading =>
        "a heading is an area's path and a colon, alone on a line, such as main.chart:"
      :no_such_area(path) => "there's no area {quoted(path)} to hold this drawing"
      :drawn_twice(path) => "{quoted(path)} already holds a drawing"
      :break_in_comment(mark) =>
        "a comment can't have {quoted("{mark}")}, which may show as a line break"
    }
  }
}
