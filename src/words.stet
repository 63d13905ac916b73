// Splits a drawing into words that know where they came from.
part proofs/words

import unicode

// The line and the column count from 1, and the column counts characters.
pub data Word { text: Str, line: Int, column: Int }

// The words on a line that isn't blank.
pub type Words = List<Word> where it.size >= 1

const blanks = ascii_set(" \t")

// Returns the words of each line that has any. A # begins a comment.
pub fn lines_of_words(text: Str) -> List<Words> {
  var lines = List<Words>()
  for index, line in text.lines() {
    var words = List<Word>(), column = 1
    for part in line.cut('#').0.split_in(blanks) {
      if not part.is_empty() { words.push(Word { text: part, line: index + 1, column }) }
      column = column.checked_add(part.char_count() + 1) else panic("a line fits in memory")
    }

    if not words.is_empty() { lines.push(words) }
  }

  lines
}

// Several dots together are still one cell, so that they can be as wide as the names around them.
pub fn is_dots(text: Str) -> Bool { not text.is_empty() and text.bytes.all(byte => byte == '.') }

pub fn is_name(text: Str) -> Bool {
  claim if result { is_plain_word(text) }

  proof name_is_plain(text)
  first = text.chars.first() else return false
  (first == '_' or unicode.is_letter(first)) and text.chars.all(continues_name)
}

fn continues_name(c: Char) -> Bool {
  c is '_' | '-'
    or unicode.is_letter(c)
    or unicode.category(c) is :decimal_number | :nonspacing_mark | :spacing_mark
}

// Quotes a word for a message. Characters that can't be seen, or that a terminal would act on, are
// spelled out.
pub fn quoted(text: Str) -> Text {
  var out = "'"
  for c in text.chars {
    is_hidden = c.is_unsafe_to_print() or not unicode.is_printable(c)
    if is_hidden { out.add("\\u\{{Int(c).hex(4)}}") } else { out.push_char(c) }
  }

  out + "'"
}

// A word that can't be taken for anything but a name: it doesn't begin like a number, and has
// nothing that ends a word, or begins a comment, a count or a part of a path or a placement.
pub spec fn is_plain_word(text: [u8]) -> Bool {
  text.size >= 1 and text[0] is not '0'..='9' and every byte in text { not is_punctuation(byte) }
}

spec fn is_punctuation(c: Int) -> Bool {
  c is ' ' | '\t' | '\r' | '\n' | '#' | '*' | ':' | '.' | ','
}

pub spec fn is_area_name(text: Str) -> Bool { is_name(text) and text != "auto" }
