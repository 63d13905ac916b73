// A whole drawing.
import ./grid { Grid }
import ./problems { ParseError }
import ./reading { read_grid }
import ./words { Word, lines_of_words }

pub type Layout { pub readonly grid: Grid }

pub Layout is Equal

pub fn read_layout(text: Str) -> Layout fails ParseError {
  Layout { grid: read_grid(lines_of_words(text), Word { text: "", line: 1, column: 1 }) }
}
