// The terms of drawing.stet's claims.
part of drawing

// The corner above the row sizes is an empty word, which isn't seen in the text.
spec fn kept(words: [Text]) -> [[u8]] {
  words.map(word => word.bytes).filter(word => word.size > 0)
}

spec fn is_a_line(words: [Text]) -> Bool {
  kept(words).size > 0 and every word in words { is_unbroken(word) }
}

proof fn all_are_kept(words: [Text]) {
  claim if every word in words { word.size > 0 } { kept(words) == words.map(word => word.bytes) }
}

pub spec fn sizes_read_back(grid: Grid) -> Bool {
  opaque

  (every size in grid.row_sizes { size.reads_back() })
    and every size in grid.column_sizes { size.reads_back() }
}

// The word reads back as this size.
pub spec fn is_word_for(size: TrackSize, word: [u8]) -> Bool {
  opaque

  word.size <= Size.max_items() and is_utf8(word) and size.is_read_from(word)
}

pub spec fn are_words_for(sizes: [TrackSize], words: [[u8]]) -> Bool {
  words.size == sizes.size and every at, size in sizes { is_word_for(size, words[at]) }
}

pub spec fn is_row_of(grid: Grid, index: Int, words: [[u8]]) -> Bool {
  opaque

  left = Int(has_sizes(grid.row_sizes))
  0 <= index < grid.row_sizes.size
    and words.size == left + grid.column_sizes.size
    and (left == 0 or is_word_for(grid.row_sizes[index], words[0]))
    and every at in 0..grid.column_sizes.size {
      words[left + at] == (grid.name_at(Cell { row: index + 1, column: at + 1 }) else ".").bytes
    }
}

pub spec fn ruler_height(grid: Grid) -> Int { Int(has_sizes(grid.column_sizes)) }

// The words are a ruler, if the columns have sizes, and then a line for each row.
pub spec fn is_table_of(grid: Grid, table: [[[u8]]]) -> Bool {
  top = ruler_height(grid)
  table.size == top + grid.row_sizes.size
    and (top == 0 or are_words_for(grid.column_sizes, table[0]))
    and every at in 0..grid.row_sizes.size { is_row_of(grid, at, table[top + at]) }
}
