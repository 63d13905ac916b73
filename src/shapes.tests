// Each character is a cell, and a slash ends a row.
fn picture_of(sketch: Str) -> Picture {
  var rows = List<List<Str?>>()
  for line in sketch.split('/') {
    var row = List<Str?>()
    for at in 0..line.size {
      row.push(if line[at] == '.' { none } else { line[at..at + 1] })
    }

    rows.push(row)
  }

  Picture { rows }
}

fn outcome(sketch: Str) -> Text {
  areas = find_areas(picture_of(sketch)) catch flaw {
    return "{flaw.name} has a {flaw.kind.name} at {flaw.cell}"
  }

  areas.map((name, rect) => "{name}: {rect}").join("; ")
}

expect outcome("hh/sm") == "h: row 1, columns 1-2; s: row 2, column 1; m: row 2, column 2"
expect outcome(".../.aa/.aa") == "a: rows 2-3, columns 2-3"
expect outcome("../..") == ""
expect outcome("aa/ab") == "a has a hole at row 2, column 2"
expect outcome("aaa/a.a/aaa") == "a has a hole at row 2, column 2"
expect outcome("ab/aa") == "a has a stray at row 2, column 2"
expect outcome("ba/aa") == "a has a stray at row 2, column 1"
expect outcome("abc/dea") == "a has a stray at row 2, column 3"

// A name's hole isn't reported ahead of another name's flaw in an earlier cell.
expect outcome("aab.b/a....") == "b has a stray at row 1, column 5"
expect outcome("aabb/aab./a...") == "b has a hole at row 2, column 4"
expect outcome("aa./a../..a") == "a has a hole at row 2, column 2"

// Where one cell breaks two names, it's reported as a hole.
expect outcome("aab/abb") == "a has a hole at row 2, column 2"

fn cells_named(picture: Picture, name: Str) -> List<Cell> {
  var cells = List<Cell>()
  for y, row in picture.rows {
    for x, held in row {
      if held == name { cells.push(Cell { row: y + 1, column: x + 1 }) }
    }
  }

  cells
}

// The plain version: cells form a rectangle if there are enough of them to fill their bounding box.
fn plain_rectangle(cells: [Cell]) -> Rect? {
  rows = cells.map(cell => cell.row)
  columns = cells.map(cell => cell.column)
  box = Rect {
    rows: Span { start: try rows.min(), end: (try rows.max()) + 1 },
    columns: Span { start: try columns.min(), end: (try columns.max()) + 1 },
  }

  if box.rows.count() * box.columns.count() == cells.size { box } else { none }
}

test "every 3 by 3 picture of two names agrees with the plain version" {
  for code in 0..3.pow(9) {
    var sketch = ""
    for at in 0..9 {
      if at == 3 or at == 6 { sketch.add("/") }
      sketch.push_char(Char(".ab"[code / 3.pow(at) % 3]))
    }

    picture = picture_of(sketch)
    areas = find_areas(picture) catch flaw {
      cells = cells_named(picture, flaw.name)
      expect not cells.is_empty() and plain_rectangle(cells) is none
      expect cells.has(flaw.cell) == (flaw.kind == :stray)
      continue
    }

    for name in ["a", "b"] {
      cells = cells_named(picture, name)
      expect areas.has(name) == not cells.is_empty()
      expect areas.get(name) == plain_rectangle(cells)
    }
  }
}
