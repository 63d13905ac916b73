import gridareas { Grid, parse }
import ./plans { LayoutPlan, Plan }

test "a layout is drawn with its columns lined up" {
  layout = parse("head*3 60px\nside ... main\n200.0px .5fr auto\nmain:\n1fr*2 图表 a\nbelow b")
  expect layout.draw() == """
          200px  0.5fr  auto
    60px  head   head   head
    auto  side   .      main

    main:
      1fr   图表   a
      1fr   图表   a
      auto  below  b

    """
}

test "an edge with no sizes is left bare" {
  expect parse("auto*2\nauto a b").draw() == "a  b\n"
  expect parse("1 2\na b").grid.draw() == "1  2\na  b\n"
}

test "a very long name doesn't pad the other rows" {
  name = "n".repeat(100)
  expect parse("{name} a\nb c").draw() == "{name}  a\nb  c\n"
}

test "a column is widened for a word of up to 40 characters" {
  (width, gap) = each((40, 41), (41, 2))
  name = "n".repeat(width)
  expect parse("{name} a\nb c").draw() == "{name}  a\nb{" ".repeat(gap)}c\n"
}

test "odd drawings read back the same" {
  text = each(
    ".",
    "0\n0 .",
    "1e21px 1e-7em 0.1234567890123456789% 1e-999fr\na b c d",
    "row span from a-end a Auto px e1",
    "{"n".repeat(100)} a\n{"1".repeat(50)}px 1fr",
    "a\na.b:\n.\na:\n1fr b",
  )

  layout = parse(text)
  expect parse(layout.draw(), max_expansion: 0) == layout
}

fn expect_as_planned(grid: Grid, plan: Plan) {
  expect grid.areas == plan.areas()
  expect grid.row_sizes == plan.row_sizes() and grid.column_sizes == plan.column_sizes()
  for cell in plan.cells() {
    expect grid.areas.count((_, rect) => rect.has(cell)) + grid.empty_cells.count(c => c == cell)
      == 1
  }

  corners = grid.areas.map((_, rect) => (rect.rows.start, rect.columns.start))
  expect corners.is_sorted()
}

test "a planned layout parses to its plan, and reads back the same" (plan: LayoutPlan) {
  layout = parse(plan.text())
  again = parse(layout.draw(), max_expansion: 0)
  expect again == layout and again.draw() == layout.draw()

  // Each is compared with the plan too, so that this doesn't rest on how layouts are compared.
  for parsed in [layout, again] {
    expect_as_planned(parsed.grid, plan.outermost)
    expect parsed.nested.keys() == plan.nested().map(((path, _)) => path)
    for (path, inner) in plan.nested() {
      grid = parsed.inside(path) else panic("{path} is drawn")
      expect_as_planned(grid, inner)
      expect parse(grid.draw(), max_expansion: 0).grid == grid
    }
  }
}

test "one size among autos reads back, wherever it is" {
  at = each(0..3)
  sizes = List.filled_by(3, index => if index == at { "0" } else { "auto" })
  layout = parse(each("{sizes.join(" ")}\na*3", sizes.map(size => "{size} a\n").join("")))
  expect parse(layout.draw()) == layout
}

table Piece | text: Str {
  name      | "a "
  other     | "b "
  dot       | ". "
  size      | "1fr "
  auto      | "auto "
  names     | "a*2 "
  sizes     | "2*2 "
  newline   | "\n"
  heading   | "\na:\n"
  comment   | "#"
}

test "any jumble of pieces is refused, or reads back the same" (pieces: List<Piece>) {
  layout = parse(pieces.map(piece => piece.text).join("")) catch _ { return }
  expect parse(layout.draw()) == layout
}
