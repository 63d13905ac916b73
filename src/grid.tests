fn sample() -> Grid {
  picture = Picture { rows: [["head", "head", "head"], ["side", none, "front-end"]] }
  grid_of(picture, [:auto, :auto], [:auto, :auto, :auto])
}

test "a cell belongs to an area, or is empty" {
  grid = sample()
  expect grid.count(:row) == 2 and grid.count(:column) == 3
  expect grid.areas.keys() == ["head", "side", "front-end"]
  expect grid.empty_cells == [Cell { row: 2, column: 2 }]
  expect grid.name_at(Cell { row: 1, column: 3 }) == "head"
  expect grid.name_at(Cell { row: 2, column: 2 }) is none
  expect grid.name_at(Cell { row: each(0, 3), column: 1 }) is none
}

test "an area names its four edges" {
  grid = sample()
  expect grid.line(:row, "side-start") == 2 and grid.line(:row, "side-end") == 3
  expect grid.line(:column, "side-start") == 1 and grid.line(:column, "side-end") == 2
  expect grid.line(:column, "front-end-start") == 3 and grid.line(:column, "front-end-end") == 4
  expect grid.line(:column, each("side", "front-end", "foot-start", "-end", "")) is none
}

test "each line lists its names" {
  expect sample().line_names(:column) == [
    ["head-start", "side-start"],
    ["side-end"],
    ["front-end-start"],
    ["head-end", "front-end-end"],
  ]

  expect sample().line_names(:row) == [
    ["head-start"],
    ["head-end", "side-start", "front-end-start"],
    ["side-end", "front-end-end"],
  ]
}

test "a line that no area touches has no names" {
  grid = grid_of(Picture { rows: [[none, none, "a"]] }, [:auto], [:auto, :auto, :auto])
  expect grid.line_names(:column) == [[], [], ["a-start"], ["a-end"]]
}
