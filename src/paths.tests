expect split_path("main") == (none, "main")
expect split_path("main.chart.plot") == ("main.chart", "plot")
expect path_in("main.chart", "plot") == "main.chart.plot"
expect depth("main") == 0 and depth("main.chart.plot") == 2

test "a path goes through one area of each drawing that's around it" {
  expect area_on_the_way("main.chart.plot", none) == "main"
  expect area_on_the_way("main.chart.plot", "main") == "chart"
  expect area_on_the_way("main.chart.plot", "main.chart") == "plot"
  expect area_on_the_way("main.chart.plot", each("main.chart.plot", "side", "ma", "")) is none
}
