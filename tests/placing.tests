import gridareas { parse }

const page = """
  head head head      head
  side main main      .
  side .    front-end .
  """

fn placed(placement: Str) -> Text {
  rect = parse(page).grid.place(placement) catch e { return "{e}" }
  "{rect}"
}

// With no axis, a placement runs across, in the rows of the areas that it names.
expect placed("from side-end span 2") == "rows 2-3, columns 2-3"
expect placed("main") == "row 2, columns 2-3"
expect placed("front-end") == "row 3, column 3"
expect placed("from main-end") == "row 2, column 4"
expect placed("to main-start") == "row 2, column 1"
expect placed("span 3 to head-end") == "row 1, columns 2-4"
expect placed("from main-start to front-end-end") == "rows 2-3, columns 2-3"
expect placed("from 2 to main-end") == "row 2, columns 2-3"
expect placed("rows from head-end span 2") == "rows 2-3, columns 1-4"
expect placed("rows from main-end") == "row 3, columns 2-3"

// Where it names none, the other axis is the whole grid.
expect placed("row 2") == "row 2, columns 1-4"
expect placed("column -1") == "rows 1-3, column 4"
expect placed("from 1 to -1") == "rows 1-3, columns 1-4"

expect placed("rows side, columns main") == "rows 2-3, columns 2-3"
expect placed("from side-end to -1, row -1") == "row 3, columns 2-4"

expect placed("foot") == "there's no area 'foot'"
expect placed("from side") == "there's no line 'side' (lines are AREA-start and AREA-end)"

expect placed("row 1, to foot-end")
  == "there's no line 'foot-end' (lines are AREA-start and AREA-end)"

expect placed("row 1, row 2") == "the placement gives its rows twice"
expect placed("left of main") == "'left of main' isn't a placement, such as 'from side-end span 2'"
expect placed("row 4") == "the placement reaches outside the grid's 3 rows"

test "a placement can't leave the grid" {
  text = each(
    "from side-end span 4",
    "from head-end",
    "to side-start",
    "column 0",
    "column -0",
    "column -5",
    "from 0 to 2",
    "from -6 to 2",
    "from 1 to 6",
    "from {"9".repeat(30)} span {"9".repeat(30)}",
    "to -{"9".repeat(30)} span {"9".repeat(30)}",
  )

  expect parse(page).grid.place(text) fails :outside(:column, 4)
}

test "a placement has to end after it starts" {
  text = each("from 2 span 0", "from side-end to main-start", "from main-end to side-end")
  expect placed(text) == "the placement has no columns, since it doesn't end after it starts"
}

test "an area's name and its lines give the same rectangle" {
  grid = parse(page).grid
  for name, rect in grid.areas {
    edges = "from {name}-start to {name}-end"
    expect grid.place(each(name, edges, "rows {edges}", "rows {edges}, columns {edges}")) == rect
  }
}

test "an area that's named like a line doesn't hide that line" {
  grid = parse("front back front-end").grid
  expect grid.place("front-end").columns.start == 3
  expect grid.place("from front-end").columns.start == 2
}

test "a nested drawing is placed on its own grid" {
  layout = parse("a main\nmain:\nb c d")
  inner = layout.inside("main") else panic("main is drawn")
  expect "{inner.place("from b-end span 2")}" == "row 1, columns 2-3"
  expect inner.place("a") fails :unknown_area("a")
}
