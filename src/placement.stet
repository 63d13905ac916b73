// Reads placements such as "row 2, from side-end span 2", without looking at a grid.
import ./geometry { Axis }
import ./names { is_identifier }
import ./words { quoted }

// `outside` has the number of rows or columns that the grid has.
pub type PlacementError =
  | malformed(Text)
  | axis_twice(Axis)
  | unknown_area(Text)
  | unknown_line(Text)
  | outside(Axis, Int)
  | no_tracks(Axis)

PlacementError is Shown {
  fn text(self) -> Text {
    match self {
      :malformed(part) => "{quoted(part)} isn't a placement, such as 'from side-end span 2'"
      :axis_twice(axis) => "the placement gives its {axis.name}s twice"
      :unknown_area(name) => "there's no area {quoted(name)}"
      :unknown_line(name) => "there's no line {quoted(name)} (lines are AREA-start and AREA-end)"
      :outside(axis, count) =>
        "the placement reaches outside the grid's {count.with_noun(axis.name, "{axis.name}s")}"
      :no_tracks(axis) => "the placement has no {axis.name}s, since it doesn't end after it starts"
    }
  }
}

// A negative number counts back from the end, so -1 is the last.
pub type Number = Int where -Size.largest() <= it <= Size.largest()

pub type Line = named(Str) | numbered(Number)

// Some rows, or some columns. `after` and `before` have a line and a count of tracks.
pub type Range =
  | area(Str)
  | track(Number)
  | between(Line, Line)
  | after(Line, Size)
  | before(Line, Size)

pub data Placement { rows: Range? = none, columns: Range? = none }

pub fn read_placement(text: Str) -> Placement fails PlacementError {
  var placement = Placement {}
  for part in text.split(',') {
    (axis, words) = split_axis(part.words().list())
    range = read_range(words) else fail :malformed(part.trim())
    edit slot = if axis == :row { placement.rows } else { placement.columns }
    if slot is not none { fail :axis_twice(axis) }
    slot = range
  }

  placement
}

// A word that's alone is never an axis, so an area may be called "row".
fn split_axis(take words: List<Str>) -> (Axis, List<Str>) {
  axis: Axis = match words {
    ["row" | "rows", _, ..] => :row
    ["column" | "columns", _, ..] => :column
    else => return (:column, words)
  }

  _ = words.remove(0)
  (axis, words)
}

fn read_range(words: [Str]) -> Range? {
  match words {
    [word] => if is_identifier(word) { :area(word) } else { :track(try read_number(word)) }
    ["from", start] => :after(try read_line(start), 1)
    ["to", end] => :before(try read_line(end), 1)
    ["from", start, "to", end] => :between(try read_line(start), try read_line(end))
    ["from", start, "span", count] => :after(try read_line(start), try count.parse_size_clamped())
    ["to", end, "span", count] | ["span", count, "to", end] =>
      :before(try read_line(end), try count.parse_size_clamped())
    else => none
  }
}

fn read_line(word: Str) -> Line? {
  if is_identifier(word) { :named(word) } else { :numbered(try read_number(word)) }
}

// A number that had to be clamped is outside every grid, as it was before.
fn read_number(word: Str) -> Number? {
  size = try word.trim_prefix("-").parse_size_clamped()
  if word.starts_with("-") { -size } else { size }
}
