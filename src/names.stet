// What a cell can hold: a name, or dots.
part proofs/names

import unicode
import ./sizes { is_size_keyword }
import ./words { is_plain_word, is_punctuation }

// Whether an area can have this name. A drawing and a change both go by this.
pub fn is_name(text: Str) -> Bool {
  claim result == is_area_name(text)
  claim if result { is_plain_word(text) }

  is_identifier(text) and not text.chars.any(is_blank_letter) and not is_size_keyword(text)
}

// Whether a word has letters, digits, combining marks, `_` and `-`, and begins with a letter or
// `_`.
//
// A heading or a placement asks only this of a word, since it then looks the word up. For one that
// isn't a name, such as `auto`, the error is that there's no such area.
pub fn is_identifier(text: Str) -> Bool {
  claim if result { is_plain_word(text) }

  proof name_is_plain(text)
  first = text.chars.first() else return false
  (first == '_' or unicode.is_letter(first)) and text.chars.all(continues_name)
}

fn continues_name(c: Char) -> Bool {
  c is '_' | '-'
    or unicode.is_letter(c)
    or unicode.category(c) is :decimal_number | :nonspacing_mark | :spacing_mark
}

// The Hangul fillers are letters, but show as nothing.
fn is_blank_letter(c: Char) -> Bool { c is '\u{115f}' | '\u{1160}' | '\u{3164}' | '\u{ffa0}' }

// Several dots together are still one cell, so that they can be as wide as the names around them.
pub fn is_dots(text: Str) -> Bool { not text.is_empty() and text.bytes.all(byte => byte == '.') }

// What the claims mean by a name. It lists CSS's sizes itself, so that it checks `is_name`.
pub spec fn is_area_name(text: Str) -> Bool {
  is_identifier(text)
    and not text.chars.any(is_blank_letter)
    and text is not "auto" | "min-content" | "max-content"
}
