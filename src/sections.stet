// Cuts a text at its headings, so that each drawing can be read by itself.
import ./comments { has_break }
import ./meaning { lines_from, path_of }
import ./words { Word, Words, are_by_line }

// A stretch of the text: its lines of words, and its comments.
pub data Passage { lines: [Words], comments: [Word] }

// A heading without its colon, and the drawing under it.
pub data Section { heading: Word, is_alone: Bool, drawing: Passage }

// Returns what comes before the first heading's line.
pub fn Passage.first_drawing(self) -> Passage {
  proved require are_by_line(@comments)

  claim identical(result.lines, lines_from(@lines, 0))
  claim if result.has_break() { @has_break() } else { @has_breaks_only_under(0) }

  end = @lines.find_where(words => heading_of(words) is not none) else return self
  heading_line = @lines[end][0].line
  count = @comments.find_where(comment => comment.line >= heading_line) else @comments.size
  Passage { lines: @lines[..end], comments: @comments[..count] }
}

// Returns the section that begins at `lines[at]`, or none if that isn't a heading. A comment on the
// heading's line belongs to the drawing under it.
pub fn Passage.section_at(self, at: Size) -> Section? {
  require at < @lines.size
  proved require are_by_line(@comments)

  claim if result is some(section) {
    section.is_at(@lines, at)
  } else {
    path_of(@lines[at]) is none
  }

  // No break is made up, or passed over.
  claim if result is some(section) and section.drawing.has_break() { @has_break() }
  claim if @has_breaks_only_under(at)
      and not (result is some(section) and section.drawing.has_break()) {
    @has_breaks_only_under(at + 1)
  }

  heading = try heading_of(@lines[at])

  // The comments are in order, so a binary search skips those that are above the heading.
  above = @comments.partition_point(comment => comment.line < heading.line)
  rest = Passage { lines: @lines[at + 1..], comments: @comments[above..] }
  Section { heading, is_alone: @lines[at].size == 1, drawing: rest.first_drawing() }
}

// Returns a heading without its colon, or none if the line isn't meant as a heading.
pub fn heading_of(words: Words) -> Word? {
  from words

  Word { ..words[0], text: try words[0].text.strip_suffix(":") }
}

// The claims are written in these terms.

pub spec fn Passage.has_break(self) -> Bool { @comments.any(comment => has_break(comment.text)) }

// Each comment that has a break is on or below a heading that's at `lines[start]` or later.
pub spec fn Passage.has_breaks_only_under(self, start: Int) -> Bool {
  every comment in @comments {
    if has_break(comment.text) {
      any at in 0..@lines.size {
        start <= at and path_of(@lines[at]) is not none and @lines[at][0].line <= comment.line
      }
    }
  }
}

pub spec fn Section.is_at(self, lines: [Words], at: Int) -> Bool {
  0 <= at < lines.size
    and path_of(lines[at]) == @heading.text
    and @is_alone == (lines[at].size == 1)
    and identical(@drawing.lines, lines_from(lines, at + 1))
}
