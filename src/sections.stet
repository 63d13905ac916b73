// Cuts a text at its headings, so that each drawing can be read by itself.
import ./comments { has_break }
import ./meaning { lines_from, path_of }
import ./words { Word, Words }

// A stretch of the text: its lines of words, and its comments.
pub data Passage { lines: [Words], comments: [Word] }

// A heading without its colon, and the drawing under it. A comment on the heading's line belongs to
// that drawing. `at` is the heading's index among the text's lines.
pub data Section { heading: Word, is_alone: Bool, drawing: Passage, at: ProofOnly<Int> }

// Returns what comes before the first heading.
pub fn Passage.first_drawing(self) -> Passage {
  claim identical(result.lines, lines_from(@lines, 0))
  claim @comments.starts_with(result.comments)
  claim if result.lines.size == @lines.size { result.comments.size == @comments.size }

  end = @lines.find_where(words => heading_of(words) is not none) else return self
  heading_line = @lines[end][0].line
  count = @comments.find_where(each => each.line >= heading_line) else @comments.size
  Passage { lines: @lines[..end], comments: @comments[..count] }
}

// Returns all that comes after the first drawing.
pub fn Passage.sections(self) -> List<Section> {
  claim are_sections_of(result, @lines)

  // No break is passed over.
  claim @has_break()
    == (@first_drawing().has_break() or result.any(each => each.drawing.has_break()))

  var sections = List<Section>(), taken = @first_drawing().comments.size
  for at, words in @lines {
    invariant are_sections_before(sections, @lines, at)
    invariant taken == @comments.size
      or any later in at..@lines.size { path_of(@lines[later]) is not none }
    invariant taken <= @comments.size
    invariant @comments[..taken].any(comment => has_break(comment.text))
      == (@first_drawing().has_break() or sections.any(each => each.drawing.has_break()))

    heading = heading_of(words) else continue
    drawing = Passage { lines: @lines[at + 1..], comments: @comments[taken..] }.first_drawing()
    taken += drawing.comments.size
    sections.push(Section { heading, is_alone: words.size == 1, drawing, at: proof_only(at) })
  }

  sections
}

// Returns a heading without its colon, or none if the line isn't meant as a heading.
fn heading_of(words: Words) -> Word? {
  from words

  Word { ..words[0], text: try words[0].text.strip_suffix(":") }
}

// The claims are written in these terms.

pub spec fn Passage.has_break(self) -> Bool { @comments.any(comment => has_break(comment.text)) }

// Each heading has its section, in the same order, and there are no others.
pub spec fn are_sections_of(sections: [Section], lines: [Words]) -> Bool {
  are_sections_before(sections, lines, lines.size)
}

spec fn are_sections_before(sections: [Section], lines: [Words], next: Int) -> Bool {
  0 <= next <= lines.size
    and (every section in sections { section.is_in(lines) and section.at < next })
    and (every later, section in sections {
      every earlier in 0..later { sections[earlier].at < section.at }
    })
    and every at in 0..next {
      if path_of(lines[at]) is not none {
        any section in sections { section.at == at }
      }
    }
}

spec fn Section.is_in(self, lines: [Words]) -> Bool {
  0 <= @at < lines.size
    and path_of(lines[@at]) == @heading.text
    and @is_alone == (lines[@at].size == 1)
    and identical(@drawing.lines, lines_from(lines, @at + 1))
}
