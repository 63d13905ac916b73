// Lemmas about how text that's put together from words, spaces and line breaks splits up again.
import ../words { between_blanks, is_blank, is_line_end, lines_in, words_in }

// The words on each line that has any.
pub spec fn word_table(text: [u8]) -> [[[u8]]] {
  lines_in(text).map(line => words_in(line)).filter(words => words.size > 0)
}

pub spec fn is_whole_lines(text: [u8]) -> Bool { text.size == 0 or text[text.size - 1] == '\n' }

// It has no line break and no comment.
pub spec fn is_on_one_line(text: [u8]) -> Bool {
  every byte in text { byte is not '\r' | '\n' | '#' }
}

pub spec fn is_unbroken(word: [u8]) -> Bool {
  is_on_one_line(word) and every byte in word { not is_blank(byte) }
}

pub spec fn is_spaces(text: [u8]) -> Bool {
  every byte in text { byte == ' ' }
}

pub proof fn word_is_added(line: [u8], word: [u8], spaces: [u8]) {
  claim if (line.size == 0 or line[line.size - 1] == ' ')
      and is_unbroken(word)
      and is_spaces(spaces) {
    between_blanks(line + word + spaces)
      == between_blanks(line) + if word.size > 0 { [word] } else { [] }
  }

  if (line.size == 0 or line[line.size - 1] == ' ') and is_unbroken(word) and is_spaces(spaces) {
    one_word(word)
    if spaces.size > 0 { spaces_part_words(line + word, spaces, []) }
    if line.size > 0 {
      start = line[..line.size - 1]
      spaces_part_words(start, [' '], word)
      spaces_part_words(start, [' '], [])
    }
  }
}

pub proof fn line_is_added(text: [u8], line: [u8]) {
  require is_whole_lines(text)

  claim if is_on_one_line(line) {
    word_table(text + line + ['\n'])
      == word_table(text) + if between_blanks(line).size > 0 { [between_blanks(line)] } else { [] }
  }

  lines_join(text, line + ['\n'])
  if is_on_one_line(line) { one_line(line) }
}

pub proof fn lines_join(a: [u8], b: [u8]) {
  require is_whole_lines(a)

  claim word_table(a + b) == word_table(a) + word_table(b)

  lines_stay_apart(a, b)
}

proof fn lines_stay_apart(a: [u8], b: [u8]) {
  require is_whole_lines(a)
  decreases a.size

  claim lines_in(a + b) == lines_in(a) + lines_in(b)

  if a.find_where(is_line_end) is some(end) {
    next = if a[end..] is ['\r', '\n', ..] { end + 2 } else { end + 1 }
    lines_stay_apart(a[next..], b)
  }
}

proof fn one_line(line: [u8]) {
  require is_on_one_line(line)

  claim word_table(line + ['\n'])
    == if between_blanks(line).size > 0 { [between_blanks(line)] } else { [] }

  prove lines_in(line + ['\n']) == [line]

  no_part_has_hash(line)
  prove words_in(line) == between_blanks(line)
}

pub proof fn no_line_has_hash(text: [u8]) {
  require not text.has('#')
  decreases text.size

  claim every line in lines_in(text) { not line.has('#') }

  if text.find_where(is_line_end) is some(end) {
    next = if text[end..] is ['\r', '\n', ..] { end + 2 } else { end + 1 }
    no_line_has_hash(text[next..])
  }
}

proof fn no_part_has_hash(line: [u8]) {
  require not line.has('#')
  decreases line.size

  claim every part in line.split_where(is_blank) { not part.has('#') }

  if line.find_where(is_blank) is some(end) { no_part_has_hash(line[end + 1..]) }
}

proof fn one_word(word: [u8]) {
  require is_unbroken(word)

  claim between_blanks(word) == if word.size > 0 { [word] } else { [] }
}

proof fn spaces_part_words(a: [u8], spaces: [u8], b: [u8]) {
  require is_spaces(spaces), spaces.size >= 1 or a.size == 0
  decreases spaces.size

  claim between_blanks(a + spaces + b) == between_blanks(a) + between_blanks(b)

  if spaces.size > 0 {
    prove a + spaces + b == a + [' '] + (spaces[1..] + b)
    splits_at_space(a, spaces[1..] + b)
    spaces_part_words([], spaces[1..], b)
  }
}

proof fn splits_at_space(a: [u8], b: [u8]) {
  decreases a.size

  claim (a + [' '] + b).split_where(is_blank) == a.split_where(is_blank) + b.split_where(is_blank)

  end = a.find_where(is_blank) else a.size
  prove (a + [' '] + b).find_where(is_blank) == end
  if end < a.size { splits_at_space(a[end + 1..], b) }
}

// `scan` drops a byte order mark, and `word_table` doesn't.
pub proof fn mark_is_in_first_word(text: [u8]) {
  claim if text.starts_with("\u{feff}") {
    word_table(text).size >= 1 and word_table(text)[0][0].starts_with("\u{feff}")
  }

  if text.starts_with("\u{feff}") {
    line = lines_in(text)[0]
    prove words_in(line).size >= 1 and words_in(line)[0].starts_with("\u{feff}")
  }
}
