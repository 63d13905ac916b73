// Splits a text into words and comments that know where they came from.
part proofs/words

import unicode

// The line and the column count from 1, and the column counts characters.
pub data Word { text: Str, line: Int, column: Size }

// The words on a line that isn't blank.
pub type Words = List<Word> where it.size >= 1

// `lines` has each line that has any words. A comment is one Word, from its # to the end of its
// line.
pub data Scan { lines: List<Words>, comments: List<Word> }

const blanks = ascii_set(" \t")
const line_ends = ascii_set("\r\n")

pub fn scan(text: Str) -> Scan {
  // No word is lost, made up or moved, and each knows where it is.
  claim result.lines.map(words => texts_of(words))
    == lines_in(unmarked(text)).map(line => words_in(line)).filter(words => words.size > 0)
  claim every words in result.lines {
    lines_in(unmarked(text)).get(words[0].line - 1) is some(line)
      and are_words_on(line, words[0].line, words)
  }

  claim every at in 1..result.lines.size { result.lines[at - 1][0].line < result.lines[at][0].line }

  // Nor is any comment.
  claim texts_of(result.comments) == comments_in(lines_in(unmarked(text)))
  claim are_by_line(result.comments)

  var lines = List<Words>(), comments = List<Word>()
  for index, line in split_lines(text.trim_prefix("\u{feff}")) {
    invariant lines.map(words => texts_of(words))
      == lines_in(unmarked(text))[..index]
        .map(each => words_in(each))
        .filter(words => words.size > 0)
    invariant texts_of(comments) == comments_in(lines_in(unmarked(text))[..index])
    invariant are_by_line(comments) and every comment in comments { comment.line <= index }

    (words, comment) = scan_line(line, index + 1)
    if not words.is_empty() { lines.push(words) }
    if comment is some(found) { comments.push(found) }
  }

  Scan { lines, comments }
}

// A line ends at LF, CR LF or CR. `Str.lines` knows only the first two.
fn split_lines(text: Str) -> List<Str> {
  claim result.map(line => line.bytes) == lines_in(text)

  var lines = List<Str>(), rest = text
  while not rest.is_empty() {
    invariant lines.map(line => line.bytes) + lines_in(rest) == lines_in(text)
    invariant lines.size + rest.size <= text.size
    decreases rest.size

    end = rest.find_in_or_end(line_ends)
    prove end == (rest.bytes.find_where(is_line_end) else rest.size)
    lines.push(rest[..end])
    rest = rest[end..].trim_prefix("\r").trim_prefix("\n")
  }

  lines
}

// Returns a line's words and its comment, which begins at the first word that begins with a #.
fn scan_line(line: Str, number: Int) -> (List<Word>, Word?) {
  claim are_words_on(line, number, result.0)
  claim if result.1 is some(comment) {
    comment_in(line) == comment.text.bytes and comment.line == number
  } else {
    comment_in(line) is none
  }

  var words = List<Word>(), at = 0, column = 1
  loop {
    invariant column == line.bytes[..at].char_count() + 1 and column <= at + 1
    invariant texts_of(words) + between_blanks(line.bytes[at..]) == between_blanks(line)
    invariant every word in texts_of(words) { not word.starts_with("#") }
    invariant are_words_before(line, number, words, column)
    decreases line.size - at

    end = at + line[at..].find_in_or_end(blanks)
    text = line[at..end]
    proof first_word(line.bytes[at..], end - at)
    proof char_counts_add(line.bytes[..at], text)
    if text.starts_with("#") {
      proof first_comment(line, at)
      return (words, Word { text: line[at..], line: number, column })
    }

    prove appears_at(line, text, at)
    if not text.is_empty() { words.push(Word { text, line: number, column }) }
    if end == line.size { return (words, none) }
    column += text.char_count() + 1
    at = end + 1
  }
}

// Quotes a word for a message. Characters that can't be seen, or that a terminal would act on, are
// spelled out.
pub fn quoted(text: Str) -> Text {
  var out = "'"
  for c in text.chars {
    is_hidden =
      c.is_unsafe_to_print() or not unicode.is_printable(c) or unicode.is_default_ignorable(c)
    if is_hidden { out.add("\\u\{{Int(c).hex(4)}}") } else { out.push_char(c) }
  }

  out + "'"
}

// The claims are written in these terms.

// The text without a byte order mark.
pub spec fn unmarked(text: [u8]) -> [u8] { text.strip_prefix("\u{feff}") else text }

pub spec fn is_line_end(byte: u8) -> Bool { byte is '\r' | '\n' }

pub spec fn lines_in(text: [u8]) -> [[u8]] {
  decreases text.size

  if text.size == 0 { return [] }
  end = text.find_where(is_line_end) else return [text]
  next = if text[end..] is ['\r', '\n', ..] { end + 2 } else { end + 1 }
  [text[..end]] + lines_in(text[next..])
}

pub spec fn is_blank(byte: u8) -> Bool { byte is ' ' | '\t' }

pub spec fn between_blanks(text: [u8]) -> [[u8]] {
  text.split_where(is_blank).filter(part => part.size > 0)
}

// A line's whole words, up to the first that begins with a #.
pub spec fn words_in(line: [u8]) -> [[u8]] {
  all = between_blanks(line)
  all[..all.find_where(word => word.starts_with("#")) else all.size]
}

// The rest of the line, from that word on.
pub spec fn comment_in(line: [u8]) -> [u8]? {
  line[try range_list(0, line.size).find_where(at => begins_comment(line, at))..]
}

spec fn begins_comment(line: [u8], at: Int) -> Bool {
  0 <= at < line.size and line[at] == '#' and (at == 0 or is_blank(line[at - 1]))
}

pub spec fn comments_in(lines: [[u8]]) -> [[u8]] { lines.filter_map(line => comment_in(line)) }

pub spec fn are_by_line(comments: [Word]) -> Bool {
  every later, comment in comments {
    every earlier in 0..later { comments[earlier].line < comment.line }
  }
}

pub spec fn texts_of(words: [Word]) -> [[u8]] { words.map(word => word.text.bytes) }

spec fn are_words_on(line: [u8], number: Int, words: [Word]) -> Bool {
  texts_of(words) == words_in(line)
    and (every word in words { word.line == number and is_at_its_column(line, word) })
    and every at in 1..words.size { words[at - 1].column < words[at].column }
}

// Someone who counts along the line's characters finds the word at its column.
spec fn is_at_its_column(line: [u8], word: Word) -> Bool {
  any at in 0..line.size {
    appears_at(line, word.text, at) and line[..at].char_count() == word.column - 1
  }
}

// It has nothing that would end it, begin a comment or a count, make it a heading, or be dropped
// from the start of a text.
pub spec fn is_one_word(text: [u8]) -> Bool {
  text.size >= 1
    and not text.starts_with("\u{feff}")
    and every byte in text { byte is '.' | ',' | '(' or not is_punctuation(byte) }
}

// A word that can't be taken for a number, a minmax, dots, a path of several parts or a list.
pub spec fn is_plain_word(text: [u8]) -> Bool {
  is_one_word(text) and text[0] is not '0'..='9' and every byte in text { not is_punctuation(byte) }
}

pub spec fn is_punctuation(c: Int) -> Bool {
  c is ' ' | '\t' | '\r' | '\n' | '#' | '*' | ':' | '.' | ',' | '('
}
