// Parses a layout drawn as rows of names into rectangular areas and named grid lines.

pub module

must only panic explicitly

import ./src/geometry
import ./src/grid
import ./src/layout
import ./src/placement
import ./src/problems
import ./src/shapes
import ./src/sizes

pub type Layout = layout.Layout
pub type Grid = grid.Grid

pub type Axis = geometry.Axis
pub type Cell = geometry.Cell
pub type Span = geometry.Span
pub type Rect = geometry.Rect

pub type Unit = sizes.Unit
pub type TrackSize = sizes.TrackSize

pub type ParseError = problems.ParseError
pub type Problem = problems.Problem
pub type Mismatch = problems.Mismatch
pub type Flaw = shapes.Flaw
pub type FlawKind = shapes.FlawKind
pub type PlacementError = placement.PlacementError

pub const default_max_expansion: Size = 10_000_000

// Parses a drawing. README.md describes how to write one.
//
// `max_expansion` is how many bytes the repeat counts may add, if they were written out in full. It
// keeps a slip such as "a*99999999999" from using up memory. The text itself may be of any size.
pub fn parse(text: Str, max_expansion: Size = default_max_expansion) -> Layout fails ParseError {
  claim terminates

  layout.read_layout(text, max_expansion)
}
