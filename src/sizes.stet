// The sizes of rows and columns. They're read and written here, and never measured.

import ./words { is_one_word }

// `plain` is a number with no unit, such as a count of a terminal's characters.
pub table Unit | symbol: Str {
  plain        | ""
  fr           | "fr"
  percent      | "%"
  px           | "px"
  pt           | "pt"
  mm           | "mm"
  cm           | "cm"
  inch         | "in"
  em           | "em"
  rem          | "rem"
  ch           | "ch"
  vw           | "vw"
  vh           | "vh"
}

pub type TrackSize = auto | amount(F64, Unit)

// A float prints with as many digits as it needs to be read back exactly.
TrackSize is Shown {
  fn text(self) -> Text {
    match self {
      :auto => "auto"
      :amount(number, unit) => "{number}{unit.symbol}"
    }
  }
}

// Returns the word that a drawing has for this size.
pub fn TrackSize.word(self) -> Text {
  // The prover knows nothing about the digits that a float prints as.
  tested claim if @can_be_written() { @is_read_from(result) }

  "{self}"
}

const unit_characters = ascii_set_where(c => c is 'a'..='z' | '%')

// Whether a word is meant as a size, even if it's a bad one. No name is.
pub fn looks_like_size(word: Str) -> Bool {
  word == "auto" or word.trim_prefix(".").get(0) is some('0'..='9')
}

// Reads a size such as "auto", "1.5fr" or "200px".
pub fn parse_size(word: Str) -> TrackSize? {
  claim terminates
  claim never panics
  claim if result is some(size) { size.can_be_written() }

  // The whole word is read: it's "auto", or the number and then the unit.
  claim (result is some(:auto)) == (word == "auto")
  claim if result is some(:amount(number, unit)) {
    word.strip_suffix(unit.symbol)?.to_float() is some(written) and identical(written, number)
  }

  if word == "auto" { return :auto }
  if not looks_like_size(word) { return none }
  digits = word.trim_chars(unit_characters)
  symbol = try word.strip_prefix(digits)
  unit = try Unit.all.first_where(unit => unit.symbol == symbol)
  :amount(try digits.to_float(), unit)
}

// A size has no way to write a minus sign, an infinity or a NaN.
pub spec fn TrackSize.can_be_written(self) -> Bool {
  if self is :amount(number, _) { number.is_finite() and number.bits() < 1 << 63 }
}

pub spec fn TrackSize.is_read_from(self, word: Str) -> Bool {
  is_one_word(word) and parse_size(word) is some(size) and identical(size, self)
}

// The proof that a layout reads back assumes this of its sizes. It's tested on `word`.
pub spec fn TrackSize.reads_back(self) -> Bool {
  if @word() returns word { @is_read_from(word) }
}
