// Lemmas for names.stet.
part of names

proof fn name_is_plain(text: Str) {
  // Keep this limit, though `stet prove` passes without it. A proof's strings can be of any size,
  // and code's can't. The prover infers the limit here, but not when a program that imports the
  // package is released. The scripts in test/ check that.
  require text.size <= Size.max_items()

  claim if text.chars.all(continues_name) {
    every byte in text.bytes { not is_punctuation(byte) }
  }

  prove every at, byte in text.bytes {
    if byte < 128 { utf8_chars(text).has(byte) }
  } by {
    utf8_chars_cut(text, at)
  }

  prove every c: Char {
    if is_punctuation(Int(c)) { not continues_name(c) }
  }
}
