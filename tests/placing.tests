import gridareas { Axis, Rect, Span, parse }
import ./plans { Plan }

const sample = """
  head head head      head
  side main main      .
  side .    front-end .
  """

fn placed(placement: Str) -> Text {
  rect = parse(sample).grid.place(placement) catch e { return "{e}" }
  "{rect}"
}

// With no axis, a placement runs across, in the rows of the areas that it names.
expect placed("from side-end span 2") == "rows 2-3, columns 2-3"
expect placed("main") == "row 2, columns 2-3"
expect placed("front-end") == "row 3, column 3"
expect placed("from main-end") == "row 2, column 4"
expect placed("to main-start") == "row 2, column 1"
expect placed("span 3 to head-end") == "row 1, columns 2-4"
expect placed("from main-start to front-end-end") == "rows 2-3, columns 2-3"
expect placed("from 2 to main-end") == "row 2, columns 2-3"
expect placed("rows from head-end span 2") == "rows 2-3, columns 1-4"
expect placed("rows from main-end") == "row 3, columns 2-3"

// Where it names none, the other axis is the whole grid.
expect placed("row 2") == "row 2, columns 1-4"
expect placed("column -1") == "rows 1-3, column 4"
expect placed("from 1 to -1") == "rows 1-3, columns 1-4"

expect placed("rows side, columns main") == "rows 2-3, columns 2-3"
expect placed("from side-end to -1, row -1") == "row 3, columns 2-4"

expect placed("foot") == "there's no area 'foot'"
expect placed("from side") == "there's no line 'side' (lines are AREA-start and AREA-end)"

expect placed("row 1, to foot-end")
  == "there's no line 'foot-end' (lines are AREA-start and AREA-end)"

expect placed("from foot-end") == placed("row 1, to foot-end")
expect placed("row 1, row 2") == "the placement gives its rows twice"
expect placed("left of main") == "'left of main' isn't a placement, such as 'from side-end span 2'"
expect placed("row 4") == "the placement reaches outside the grid's 3 rows"

test "a placement can't leave the grid" {
  text = each(
    "from side-end span 4",
    "from head-end",
    "to side-start",
    "column 0",
    "column -0",
    "column -5",
    "from 0 to 2",
    "from -6 to 2",
    "from 1 to 6",
    "from {"9".repeat(30)} span {"9".repeat(30)}",
    "to -{"9".repeat(30)} span {"9".repeat(30)}",
  )

  expect parse(sample).grid.place(text) fails :outside(:column, 4)
}

test "a placement has to end after it starts" {
  text = each("from 2 span 0", "from side-end to main-start", "from main-end to side-end")
  expect placed(text) == "the placement has no columns, since it doesn't end after it starts"
}

test "an area's name and its lines give the same rectangle" {
  grid = parse(sample).grid
  for name, rect in grid.areas {
    edges = "from {name}-start to {name}-end"
    expect grid.place(each(name, edges, "rows {edges}", "rows {edges}, columns {edges}")) == rect
  }
}

test "an area that's named like a line doesn't hide that line" {
  grid = parse("front back front-end").grid
  expect grid.place("front-end").columns.start == 3
  expect grid.place("from front-end").columns.start == 2
}

test "a nested drawing is placed on its own grid" {
  layout = parse("a main\nmain:\nb c d")
  inner = layout.inside("main") else panic("main is drawn")
  expect "{inner.place("from b-end span 2")}" == "row 1, columns 2-3"
  expect inner.place("a") fails :unknown_area("a")
}

// One way to write a line, with the area that it's named after, if any.
data Spelling { word: Text, line: Int, area: Rect? = none }

fn spellings(plan: Plan, axis: Axis, lines: Int) -> List<Spelling> {
  var all = List<Spelling>()
  for line in 1..=lines {
    all.push(Spelling { word: "{line}", line })
    all.push(Spelling { word: "{line - lines - 1}", line })
  }

  for name, area in plan.areas() {
    all.push(Spelling { word: "{name}-start", line: area.along(axis).start, area })
    all.push(Spelling { word: "{name}-end", line: area.along(axis).end, area })
  }

  all
}

test "every form of placement lands where the plan says" (plan: Plan, a: u8, b: u8, count: u8) {
  grid = parse(plan.text()).grid
  (prefix, axis, across) =
    each(("", Axis.column, Axis.row), ("columns ", :column, :row), ("rows ", :row, :column))
  lines = grid.count(axis) + 1
  all = spellings(plan, axis, lines)
  first = all[all.size - 1 - Int(a) % all.size]
  last = all[all.size - 1 - Int(b) % all.size]
  span = Int(count) % 4
  forms: List<(Text, Int, Int, List<Spelling>)> = [
    ("from {first.word} to {last.word}", first.line, last.line, [first, last]),
    ("from {first.word}", first.line, first.line + 1, [first]),
    ("from {first.word} span {span}", first.line, first.line + span, [first]),
    ("to {last.word}", last.line - 1, last.line, [last]),
    ("to {last.word} span {span}", last.line - span, last.line, [last]),
    ("span {span} to {last.word}", last.line - span, last.line, [last]),
  ]

  for (words, start, end, used) in forms {
    if start < 1 or end > lines {
      expect grid.place(prefix + words) fails :outside(axis, lines - 1)
    } else if start >= end {
      expect grid.place(prefix + words) fails :no_tracks(axis)
    } else {
      rect = grid.place(prefix + words)
      named = used.filter_map(spelling => spelling.area?.along(across))
      expect rect.along(axis) == Span { start, end }
      expect rect.along(across).start == (named.map(each => each.start).min() else 1)
      expect rect.along(across).end
        == (named.map(each => each.end).max() else (grid.count(across) + 1))
    }
  }

  for name, area in plan.areas() { expect grid.place(prefix + name) == area }
}

test "a line lists the areas that end there, and then those that start" (plan: Plan) {
  grid = parse(plan.text()).grid
  axis = each(Axis.all)
  expect grid.line_names(axis) == List.filled_by(grid.count(axis) + 1, at => {
    names = grid.areas.keys()
    ends = names.filter(name => grid.areas[name].along(axis).end == at + 1)
    starts = names.filter(name => grid.areas[name].along(axis).start == at + 1)
    ends.map(name => "{name}-end") + starts.map(name => "{name}-start")
  })
}
