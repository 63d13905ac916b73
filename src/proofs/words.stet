// Lemmas for words.stet.
part of words

spec fn are_words_before(line: [u8], number: Int, words: [Word], column: Int) -> Bool {
  (every word in words {
    word.line == number and word.column < column and is_at_its_column(line, word)
  }) and every at in 1..words.size { words[at - 1].column < words[at].column }
}

proof fn char_counts_add(a: [u8], b: [u8]) {
  claim (a + b).char_count() == a.char_count() + b.char_count()
}

// The text up to the first blank is a word, unless it's empty.
proof fn first_word(text: [u8], size: Int) {
  require size == text.find_in_or_end(blanks)

  claim between_blanks(text)
    == (if size > 0 { [text[..size]] } else { [] })
      + between_blanks(text[min(size + 1, text.size)..])

  prove size == (text.find_where(is_blank) else text.size)
}

// The comment runs from the first place where one could begin.
proof fn first_comment(line: [u8], at: Int) {
  require begins_comment(line, at), every before in 0..at { not begins_comment(line, before) }

  claim comment_in(line) == line[at..]
}
