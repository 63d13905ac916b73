import gridareas { Cell, Rect, Span, TrackSize, Unit, parse }

test "a layout is drawn with its columns lined up" {
  layout = parse("head*3 60px\nside ... main\n200.0px .5fr auto\nmain:\n1fr*2 图表 a\nbelow b")
  expect layout.draw() == """
          200px  0.5fr  auto
    60px  head   head   head
    auto  side   .      main

    main:
      1fr   图表   a
      1fr   图表   a
      auto  below  b

    """
}

test "an edge with no sizes is left bare" {
  expect parse("auto*2\nauto a b").draw() == "a  b\n"
  expect parse("1 2\na b").grid.draw() == "1  2\na  b\n"
}

test "a very long name doesn't pad the other rows" {
  name = "n".repeat(100)
  expect parse("{name} a\nb c").draw() == "{name}  a\nb  c\n"
}

test "odd drawings read back the same" {
  text = each(
    ".",
    "0\n0 .",
    "1e21px 1e-7em 0.1234567890123456789% 1e-999fr\na b c d",
    "row span from a-end a Auto px e1",
    "{"n".repeat(100)} a\n{"1".repeat(50)}px 1fr",
    "a\na.b:\n.\na:\n1fr b",
  )

  layout = parse(text)
  expect parse(layout.draw(), max_expansion: 0) == layout
}

type Small = Int where 1 <= it <= 6
type Amount = F64 where 0.0 < it < F64.infinity()

// A grid's tracks, and rectangles to try in it. Any that don't fit or would overlap are left out.
type Plan {
  first_row: (Amount, Unit)?,
  first_column: (Amount, Unit)?,
  rows: Small,
  columns: Small,
  stamps: List<(Small, Small, Small, Small)>,
}

fn Plan.areas(self) -> Map<Text, Rect> {
  var areas = Map<Text, Rect>()
  for index, (top, left, bottom, right) in @stamps {
    rect = Rect { rows: span_in(top, bottom, @rows), columns: span_in(left, right, @columns) }
    if not @cells().any(cell => rect.has(cell) and areas.any((_, other) => other.has(cell))) {
      areas["area{index}"] = rect
    }
  }

  areas
}

fn span_in(a: Small, b: Small, tracks: Small) -> Span {
  Span { start: min(a % tracks, b % tracks) + 1, end: max(a % tracks, b % tracks) + 2 }
}

fn Plan.cells(self) -> List<Cell> {
  List.filled_by(@rows * @columns, at => Cell { row: at / @columns + 1, column: at % @columns + 1 })
}

fn sizes(first: (Amount, Unit)?, count: Small) -> List<TrackSize> {
  var all = List.filled(count, TrackSize.auto)
  if first is some((number, unit)) { all[0] = :amount(number, unit) }
  all
}

// Unlike `draw`, this puts the sizes on the right and at the bottom, and uses repeat counts.
fn Plan.text(self) -> Text {
  areas = @areas()
  var text = ""
  for index, size in sizes(@first_row, @rows) {
    names = @cells()
      .filter(cell => cell.row == index + 1)
      .map(cell => areas.keys().first_where(name => areas[name].has(cell)) else ".")
    for run in names.chunks_by(name => name) { text.add("{run[0]}*{run.size} ") }
    text.add("{size}\n")
  }

  text + sizes(@first_column, @columns).map(size => "{size}").join(" ") + "\n"
}

test "a planned layout parses to its plan, and reads back the same" (outer: Plan, inner: Plan) {
  var text = outer.text()
  for name, _ in outer.areas() { text.add("{name}:\n{inner.text()}") }
  layout = parse(text)
  grid = layout.grid
  expect grid.areas == outer.areas()
  expect grid.row_sizes == sizes(outer.first_row, outer.rows)
  expect grid.column_sizes == sizes(outer.first_column, outer.columns)
  expect layout.nested.keys() == outer.areas().keys()
  expect layout.nested.all((_, nested) => nested.areas == inner.areas())
  for cell in outer.cells() {
    expect grid.areas.count((_, rect) => rect.has(cell)) + grid.empty_cells.count(c => c == cell)
      == 1
  }

  again = parse(layout.draw(), max_expansion: 0)
  expect again == layout and again.draw() == layout.draw()
}

table Piece | text: Str {
  name      | "a "
  other     | "b "
  dot       | ". "
  size      | "1fr "
  auto      | "auto "
  names     | "a*2 "
  sizes     | "2*2 "
  newline   | "\n"
  heading   | "\na:\n"
  comment   | "#"
}

test "any jumble of pieces is refused, or reads back the same" (pieces: List<Piece>) {
  layout = parse(pieces.map(piece => piece.text).join("")) catch _ { return }
  expect parse(layout.draw()) == layout
}
