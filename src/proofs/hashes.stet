// No word of a good text has a #, so each # in it is part of a comment.
import ../layout { Layout }
import ../meaning { is_good_word, is_well_formed, lines_from, path_of, spells }
import ../words { Words }
import ./round_trip { heading_is_unbroken }

pub proof fn no_word_has_hash(lines: [Words], layout: Layout) {
  require spells(lines, layout)

  claim every at, line in lines {
    every word in line { not word.text.has('#') }
  } by {
    if path_of(line) is some(path) {
      heading_is_unbroken(path)
    } else {
      // The line is in the drawing that begins after the nearest heading above it.
      start = (lines[..at].find_last_where(above => path_of(above) is not none) else -1) + 1
      prove is_well_formed(lines_from(lines, start))
      prove is_good_word(word)
    }
  }
}
