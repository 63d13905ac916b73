// Parses a layout drawn as rows of names into rectangular areas and named grid lines.

pub module

import ./src/geometry
import ./src/grid
import ./src/sizes

pub type Axis = geometry.Axis
pub type Cell = geometry.Cell
pub type Span = geometry.Span
pub type Rect = geometry.Rect
pub type Unit = sizes.Unit
pub type TrackSize = sizes.TrackSize
pub type Grid = grid.Grid
