layout.grid.areas.keys() => ["side", "main"]
layout.inside("main")?.areas.size else 0 => 2
layout.nested.keys() => ["main"]
layout.draw().lines().size => 6
layout.grid.draw().lines().size => 3
layout.grid.areas["main"].rows.last() => 2
layout.grid.areas["main"].rows.count() => 2
layout.grid.empty_cells => [row 2, column 1]
layout.grid.name_at(gridareas.Cell { row: 1, column: 2 }) else "." => main
layout.grid.row_sizes + layout.grid.column_sizes => [auto, auto, 100px, 1fr]
layout.grid.count(:row) => 2
layout.grid.line(:column, "side-end") else 0 => 2
layout.grid.line_names(:row) => [["side-start", "main-start"], ["side-end"], ["main-end"]]
layout.grid.place("from side-end") => row 1, column 2
layout.with_name("logo", "row 2, column 1").grid.areas.keys() => ["side", "main", "logo"]
layout.with_name_inside("main", "chart", "legend").nested["main"].areas.keys() => ["chart"]
layout.measure(300, 200).box("main.legend")?.x else 0 => 200
layout.measure(300, 200).boxes().keys() => ["side", "main", "main.chart", "main.legend"]
layout.measure(300, 200).place("row 2") => (0, 100, 300, 100)
layout.measure(300, 200).place_inside("main", "column 2") => (200, 0, 100, 200)
