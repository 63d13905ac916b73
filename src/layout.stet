// A whole drawing.
import ./grid { Grid }
import ./problems { ParseError }
import ./reading { read_grid }
import ./repeats { Budget }
import ./words { Word, lines_of_words }

pub type Layout { pub readonly grid: Grid }

pub Layout is Equal

pub fn read_layout(text: Str, max_expansion: Size) -> Layout fails ParseError {
  var budget = Budget.new(max_expansion)
  start = Word { text: "", line: 1, column: 1 }
  Layout { grid: read_grid(lines_of_words(text), start, edit budget) }
}
