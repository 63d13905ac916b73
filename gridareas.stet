// Parses a layout drawn as rows of names into rectangular areas and named grid lines,
// measures it into boxes of pixels, and writes names into its cells.

pub module

must only panic explicitly

import ./src/changing
import ./src/comments
import ./src/drawing
import ./src/geometry
import ./src/grid
import ./src/layout
import ./src/meaning
import ./src/measuring
import ./src/parsing
import ./src/paths
import ./src/placement
import ./src/problems
import ./src/proofs/hashes
import ./src/proofs/one_meaning
import ./src/proofs/round_trip
import ./src/reshaping
import ./src/settings
import ./src/shapes
import ./src/sizes
import ./src/words

pub type Layout = layout.Layout
pub type Grid = grid.Grid

pub type Axis = geometry.Axis
pub type Cell = geometry.Cell
pub type Span = geometry.Span
pub type Rect = geometry.Rect

pub type Unit = sizes.Unit
pub type TrackSize = sizes.TrackSize

pub type Measurement = measuring.Measurement
pub type PixelBox = measuring.PixelBox

pub type ParseError = problems.ParseError
pub type Problem = problems.Problem
pub type Mismatch = problems.Mismatch
pub type Flaw = shapes.Flaw
pub type FlawKind = shapes.FlawKind
pub type PlacementError = placement.PlacementError
pub type MeasureError = measuring.MeasureError
pub type Setting = settings.Setting
pub type Shortage = measuring.Shortage
pub type NoDrawing = paths.NoDrawing
pub type ChangeError = changing.ChangeError
pub type Hole = reshaping.Hole

pub const default_max_expansion: Size = 10_000_000

// Parses a drawing. README.md describes how to write one.
//
// `max_expansion` is how many bytes the repeat counts may add, if they were written out in full. It
// keeps a slip such as "a*99999999999" from using up memory. The text itself may be of any size.
pub fn parse(text: Str, max_expansion: Size = default_max_expansion) -> Layout fails ParseError {
  claim terminates
  claim never panics

  // Each name fills exactly its area, with repeats written out, and each track has its given size.
  // The text is well formed too, so no word, size or drawing is passed over.
  claim if succeeds { meaning.spells(words.scan(text).lines, result) }

  // Each # in it is part of a comment, and no comment hides what an editor would show as another
  // line.
  claim if succeeds {
    every line in words.scan(text).lines {
      every word in line { not word.text.has('#') }
    }
  } by {
    hashes.no_word_has_hash(words.scan(text).lines, result)
  }

  claim if succeeds { not comments.hides_a_break(text) }

  // If it's refused for its shape, the name really isn't a rectangle, and the error's line and
  // column are those of the word for a cell that breaks it.
  claim if fails error { meaning.is_true_of_a_drawing(words.scan(text).lines, error) }

  // A good text is accepted, unless its repeats go over max_expansion.
  claim if fails error {
    meaning.is_fair(words.scan(text).lines, error) or comments.hides_a_break(text)
  }

  parsing.read_layout(text, max_expansion)
}

// Drawing a layout and parsing it again gives the same areas and sizes, at any max_expansion.
// - It assumes that each size's word reads back as that size, which is only tested.
pub proof fn a_drawn_layout_reads_back(drawn: Layout, max_expansion: Size) {
  claim if drawn.sizes_read_back() and drawn.draw() returns text {
    parse(text, max_expansion) == drawn
  }

  if drawn.sizes_read_back() and drawn.draw() returns text {
    lines = words.scan(text).lines
    round_trip.drawn_text_is_read(drawn, text, lines)
    if parse(text, max_expansion) returns again { one_meaning.one_layout(lines, again, drawn) }
  }
}

// The same, for a grid that's drawn by itself.
pub proof fn a_drawn_grid_reads_back(drawn: Grid, max_expansion: Size) {
  claim if drawing.sizes_read_back(drawn) and drawn.draw() returns text {
    parse(text, max_expansion).grid == drawn
  }

  if drawing.sizes_read_back(drawn) and drawn.draw() returns text {
    alone = layout.holding(drawn)
    round_trip.text_is_complete(alone, text, [])
    lines = words.scan(text).lines
    round_trip.drawn_text_is_read(alone, text, lines)
    if parse(text, max_expansion) returns again { one_meaning.one_layout(lines, again, alone) }
  }
}
