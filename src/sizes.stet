// The sizes of rows and columns. They're read and written here, and measured elsewhere.

import ./words { is_one_word }

// `plain` is a number with no unit, such as a count of a terminal's characters.
pub table Unit | symbol: Str {
  plain        | ""
  fr           | "fr"
  percent      | "%"
  px           | "px"
  pt           | "pt"
  mm           | "mm"
  cm           | "cm"
  inch         | "in"
  em           | "em"
  rem          | "rem"
  ch           | "ch"
  vw           | "vw"
  vh           | "vh"
}

// `minmax` has a floor's number and unit, and then a number of fr.
pub type TrackSize = auto | amount(F64, Unit) | minmax(F64, Unit, F64)

// A float prints with as many digits as it needs to be read back exactly.
TrackSize is Shown {
  fn text(self) -> Text {
    match self {
      :auto => "auto"
      :amount(number, unit) => "{number}{unit.symbol}"
      :minmax(floor, unit, share) => "minmax({floor}{unit.symbol},{share}fr)"
    }
  }
}

// Returns the word that a drawing has for this size.
pub fn TrackSize.word(self) -> Text {
  // The prover knows nothing about the digits that a float prints as.
  tested claim if @can_be_written() { @is_read_from(result) }

  "{self}"
}

const unit_characters = ascii_set_where(c => c is 'a'..='z' | '%')

// Whether a word is meant as a size, even if it's a bad one. No name is.
pub fn looks_like_size(word: Str) -> Bool {
  is_size_keyword(word) or looks_like_amount(word) or looks_like_minmax(word)
}

// These sizes are spelled like names.
pub fn is_size_keyword(word: Str) -> Bool { word == "auto" or is_unsupported_size(word) }

// CSS sizes these tracks by what's in them, which a layout doesn't know.
pub fn is_unsupported_size(word: Str) -> Bool { word is "min-content" | "max-content" }

fn looks_like_amount(word: Str) -> Bool { word.trim_prefix(".").get(0) is some('0'..='9') }

pub fn looks_like_minmax(word: Str) -> Bool { word.starts_with("minmax(") }

// Reads a size such as "auto", "1.5fr", "200px" or "minmax(150px,1fr)".
pub fn parse_size(word: Str) -> TrackSize? {
  claim terminates
  claim never panics
  claim if result is some(size) { size.can_be_written() and not word.has('#') }

  // The whole word is read: it's "auto", or the number and then the unit, or a minmax of two.
  claim (result is some(:auto)) == (word == "auto")
  claim if result is some(:amount(number, unit)) { is_amount(word, number, unit) }
  claim if result is some(:minmax(floor, unit, share)) {
    word.strip_prefix("minmax(")?.strip_suffix(")")?.cut(',') is some((first, some(second)))
      and is_amount(first, floor, unit)
      and is_amount(second, share, :fr)
  }

  if word == "auto" { return :auto }
  if word.strip_prefix("minmax(") is some(rest) { return parse_minmax(try rest.strip_suffix(")")) }
  (number, unit) = try parse_amount(word)
  :amount(number, unit)
}

// Reads what's between the parentheses.
fn parse_minmax(text: Str) -> TrackSize? {
  (first, second) = text.cut(',')
  (floor, floor_unit) = try parse_amount(first)
  (share, share_unit) = try parse_amount(try second)
  if floor_unit == :fr or share_unit != :fr { return none }
  :minmax(floor, floor_unit, share)
}

fn parse_amount(word: Str) -> (F64, Unit)? {
  claim if result is some((number, unit)) { is_writable(number) and is_amount(word, number, unit) }

  // `to_float` would refuse a # too, but proving that takes a long search, in every caller's
  // release.
  if not looks_like_amount(word) or word.has('#') { return none }
  digits = word.trim_chars(unit_characters)
  symbol = word[digits.size..]
  unit = try Unit.all.first_where(unit => unit.symbol == symbol)
  (try digits.to_float(), unit)
}

spec fn is_amount(word: Str, number: F64, unit: Unit) -> Bool {
  word.strip_suffix(unit.symbol)?.to_float() is some(written) and identical(written, number)
}

pub spec fn TrackSize.can_be_written(self) -> Bool {
  match self {
    :auto => true
    :amount(number, _) => is_writable(number)
    :minmax(floor, unit, share) => is_writable(floor) and unit != :fr and is_writable(share)
  }
}

// A size has no way to write a minus sign, an infinity or a NaN.
pub spec fn is_writable(number: F64) -> Bool { number.is_finite() and number.bits() < 1 << 63 }

pub spec fn TrackSize.is_read_from(self, word: Str) -> Bool {
  is_one_word(word) and parse_size(word) is some(size) and identical(size, self)
}

// The proof that a layout reads back assumes this of its sizes. It's tested on `word`.
pub spec fn TrackSize.reads_back(self) -> Bool {
  if @word() returns word { @is_read_from(word) }
}
