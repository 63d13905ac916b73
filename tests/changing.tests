import gridareas { Cell, Layout, NoDrawing, PixelBox, parse }
import ./helpers { areas_of, change_refusal, page }

fn box(layout: Layout, path: Str) -> Text {
  measured = layout.measure(1000, 600, column_gap: 10, row_gap: 20)
  if measured.box(path) is some(found) { "{found}" } else { "no area" }
}

test "a new name fills an empty cell, and the first layout stays as it was" {
  layout = parse(page)
  changed = layout.with_name("logo", "row 3, column 1")
  expect changed.grid.empty_cells.is_empty()
  expect changed.grid.areas.keys() == ["head", "side", "main", "logo", "foot"]
  expect box(changed, "logo") == "(0, 560, 200, 40)"
  expect layout.grid.empty_cells == [Cell { row: 3, column: 1 }]
  expect not layout.grid.areas.has("logo") and layout == parse(page)
}

test "a name that the drawing has keeps its other cells" {
  changed = parse(page).with_name("side", "row 3, column 1")
  expect "{changed.grid.areas["side"]}" == "rows 2-3, column 1"
  expect box(changed, "side") == "(0, 80, 200, 520)"
  expect changed.grid.line(:row, "side-end") == 4
}

test "an area gives up a cell, and takes it back" {
  changed = parse(page).with_name("logo", "row 1, column 1")
  expect areas_of(changed.grid)[..2] == ["logo: row 1, column 1", "head: row 1, columns 2-3"]
  expect box(changed, "head") == "(210, 0, 790, 60)"
  expect changed.with_name("head", "logo") == parse(page)
}

test "a placement is resolved before the change, and an area that remains keeps its drawing" {
  changed = parse(page).with_name("side", "from side-end")
  expect box(changed, "side") == "(0, 80, 600, 460)"
  expect box(changed, "main") == "(610, 80, 390, 460)"
  expect box(changed, "main.chart") == "(610, 80, 190, 460)"
  expect box(changed, "main.legend") == "(810, 80, 190, 460)"
}

test "a change is accepted even if it leaves a nested drawing too little room" {
  layout = parse("100px*3\nside main main\nmain:\n150px\nchart")
  expect layout.measure(300, 50).box("main.chart")
    == PixelBox { x: 100, y: 0, width: 150, height: 50 }
  changed = layout.with_name("side", "column 2")
  message = "{changed.measure(300, 50).boxes()}" catch e { "{e}" }
  expect message == "the columns of 'main' need 150px, and have 100px"
}

test "dots empty the cells, and an area that's gone has no lines" {
  changed = parse(page).with_name(each(".", "...."), "foot")
  expect changed.grid.empty_cells == [1, 2, 3].map(column => Cell { row: 3, column })
  expect not changed.grid.areas.has("foot")
  expect changed.grid.place("from foot-start") fails :unknown_line("foot-start")
  expect box(changed, "main") == "(210, 80, 790, 460)"
}

test "a layout with every cell emptied still reads back, and is measured" {
  emptied = parse("a b\nb:\nc").with_name(".", "from 1 to -1")
  expect emptied.grid.areas.is_empty() and emptied.nested.is_empty()
  expect emptied.grid.empty_cells.size == 2
  expect parse(emptied.draw()) == emptied

  measured = emptied.measure(100, 10)
  expect measured.boxes().is_empty()
  expect "{measured.place("column 2")}" == "(50, 0, 50, 10)"
}

test "an area that's gone takes the drawings inside it, and no others" {
  layout = parse("a ab a-\nab:\na\na.b:\nc\na:\nb\na-:\nd\nab.a:\ne")
  name = each(".", "new")
  changed = layout.with_name(name, "a")
  expect changed == parse("{name} ab a-\nab:\na\na-:\nd\nab.a:\ne")
  expect changed.nested.keys() == ["ab", "a-", "ab.a"]
  expect changed.with_name("a", "column 1").inside("a") is none
}

test "a bad placement is refused as it is on the grid, whatever the name" {
  name = each("logo", "3d")
  expect change_refusal(page, name, "row 4") == "the placement reaches outside the grid's 3 rows"
  expect change_refusal(page, name, "logo") == "there's no area 'logo'"
}

test "a change that would break a rectangle is refused, and the error points to a cell" {
  expect change_refusal(page, each("logo", "."), "row 1, column 2")
    == "'head' wouldn't be one rectangle: "
      + "it would span row 1, columns 1-3, but not have row 1, column 2"
  expect change_refusal(page, "main", "row 3, column 2")
    == "'main' wouldn't be one rectangle: "
      + "it would span rows 2-3, columns 2-3, but not have row 3, column 3"
}

test "of several names that would break, the error is for the one that came first" {
  expect change_refusal("a a a\n. . b", "b", "row 1, column 2").starts_with("'a'")
  expect change_refusal("b . .\na a a", "b", "row 2, column 2").starts_with("'b'")
}

test "a change inside an area leaves the outermost drawing as it was" {
  layout = parse(page)
  changed = layout.with_name_inside("main", "chart", "legend")
  expect box(changed, "main.chart") == "(210, 80, 790, 460)"
  expect box(changed, "main.legend") == "no area"
  expect changed.grid == layout.grid and layout == parse(page)
}

test "a nested area that's gone takes the drawings inside it, and no others" {
  layout = parse("a ab\na.b.c:\nd\nab:\nb\na:\nb bc\na.bc:\ne\na.b:\nc\nab.b:\nf")
  changed = layout.with_name_inside("a", ".", "b")
  expect changed == parse("a ab\nab:\nb\na:\n. bc\na.bc:\ne\nab.b:\nf")
  expect changed.nested.keys() == ["ab", "a", "a.bc", "ab.b"]
  expect layout.with_name_inside("a.b", "x", "c").nested.keys()
    == ["ab", "a", "a.bc", "a.b", "ab.b"]
}

test "a path with no drawing is refused, whatever the name and the placement" {
  layout = parse(page)
  path = each("side", "main.chart", "chart", "main.", "")
  _ = layout.with_name_inside(path, each("logo", "3d"), each("row 1", "?")) catch NoDrawing(e) {
    expect "{e}" == "there's no drawing inside '{path}'"
    return
  }

  panic("it was accepted")
}

test "a change inside an area is checked against that area's own drawing" {
  layout = parse("side main\nmain:\nchart*3")
  expect layout.with_name_inside("main", "logo", "side") fails :unknown_area("side")
  expect layout.with_name_inside("main", "auto", "chart") fails :bad_name("auto")
  expect layout.with_name_inside("main", ".", "column 2") fails :not_a_rectangle(_)
  expect layout.with_name_inside("main", "side", "column 3")
    == parse("side main\nmain:\nchart*2 side")
}
