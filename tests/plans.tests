// Generated grids and layouts, whose areas and sizes are known without parsing anything.
import gridareas { Cell, Rect, Span, TrackSize, Unit }
import unicode

// Names that look like something else, or that are hard to line up.
const odd_names: List<Text> = [
  "a",
  "A",
  "a-start",
  "a-end",
  "a-end-end",
  "a-",
  "_",
  "_1",
  "e1",
  "px",
  "Auto",
  "autos",
  "inf",
  "row",
  "columns",
  "from",
  "to",
  "span",
  "图表",
  "शीर्षक",
  "é",
  "e\u{301}",
  "n".repeat(41),
]

type Name = odd(u8) | spelled(List<Char>)

fn Name.text(self) -> Text {
  match self {
    :odd(at) => odd_names[Int(at) % odd_names.size]
    :spelled(chars) => {
      letters = chars.filter(c => unicode.is_letter(c) and not unicode.is_default_ignorable(c))
      name = letters.map(c => "{c}").join("")
      if name.is_empty() or name == "auto" { "_{name}" } else { name }
    }
  }
}

type Small = Int where 1 <= it <= 6
type Amount = F64 where 0.0 < it < F64.infinity()
type FixedUnit = Unit where it != :fr
type Track = auto | zero(Unit) | amount(Amount, Unit) | minmax(Amount?, FixedUnit, Amount?)
type Tracks = List<Track> where 1 <= it.size <= 6

fn sizes_of(tracks: [Track]) -> List<TrackSize> {
  tracks.map(track => match track {
    :auto => TrackSize.auto
    :zero(unit) => TrackSize.amount(0.0, unit)
    :amount(number, unit) => TrackSize.amount(number, unit)
    :minmax(floor, unit, share) => TrackSize.minmax(floor else 0.0, unit, share else 0.0)
  })
}

type Stamp { name: Name, top: Small, left: Small, bottom: Small, right: Small }
type Stamps = List<Stamp> where it.size <= 8

// A grid's tracks, and areas to try in it. Any that would overlap or share a name are left out.
pub type Plan { rows: Tracks, columns: Tracks, stamps: Stamps }

pub fn Plan.row_sizes(self) -> List<TrackSize> { sizes_of(@rows) }

pub fn Plan.column_sizes(self) -> List<TrackSize> { sizes_of(@columns) }

pub fn Plan.areas(self) -> Map<Text, Rect> {
  var areas = Map<Text, Rect>()
  for stamp in @stamps {
    rect = Rect {
      rows: span_in(stamp.top, stamp.bottom, @rows.size),
      columns: span_in(stamp.left, stamp.right, @columns.size),
    }

    overlaps = @cells().any(cell => rect.has(cell) and areas.any((_, other) => other.has(cell)))
    if not overlaps and not areas.has(stamp.name.text()) { areas[stamp.name.text()] = rect }
  }

  areas
}

fn span_in(a: Small, b: Small, tracks: Small) -> Span {
  Span { start: min(a % tracks, b % tracks) + 1, end: max(a % tracks, b % tracks) + 2 }
}

pub fn Plan.cells(self) -> List<Cell> {
  width = @columns.size
  List.filled_by(@rows.size * width, at => Cell { row: at / width + 1, column: at % width + 1 })
}

// Unlike `draw`, this puts the sizes on the right and at the bottom, and uses repeat counts.
pub fn Plan.text(self) -> Text {
  areas = @areas()
  var text = ""
  for index, size in @row_sizes() {
    names = @cells()
      .filter(cell => cell.row == index + 1)
      .map(cell => areas.keys().first_where(name => areas[name].has(cell)) else ".")
    for run in names.chunks_by(name => name) { text.add("{run[0]}*{run.size} ") }
    text.add("{size}\n")
  }

  text + @column_sizes().map(size => "{size}").join(" ") + "\n"
}

// Each plan goes in one of the areas that are still free, counting back from the newest.
type Nested = List<(u8, Plan)> where it.size <= 8

pub type LayoutPlan { pub outermost: Plan, inner: Nested, is_deepest_first: Bool }

// Returns the nested plans by path, in the order that they're written.
pub fn LayoutPlan.nested(self) -> List<(Text, Plan)> {
  var free = @outermost.areas().keys(), nested = List<(Text, Plan)>()
  for (back, plan) in @inner {
    if free.is_empty() { break }
    path = free.remove(free.size - 1 - Int(back) % free.size)
    free.append(plan.areas().map((name, _) => "{path}.{name}"))
    nested.push((path, plan))
  }

  if @is_deepest_first { nested.reversed() } else { nested }
}

pub fn LayoutPlan.text(self) -> Text {
  @outermost.text() + @nested().map(((path, plan)) => "{path}:\n{plan.text()}").join("")
}
