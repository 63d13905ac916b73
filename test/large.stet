// Parses and draws the largest drawings that the default max_expansion allows, and large ones that
// are written in full. Any work that grew with the square of the input would never finish.
import gridareas

fn round_trip(title: Str, text: Str, areas: Int) {
  start = Clock.monotonic()
  layout = gridareas.parse(text)
  parsed = Clock.monotonic()
  drawn = layout.draw()
  Console.print("{title}: parsed in {parsed - start}, drawn in {Clock.monotonic() - parsed}")
  if layout.grid.areas.size != areas { panic("{title}: the number of areas is wrong") }
  if gridareas.parse(drawn) != layout { panic("{title}: it doesn't read back the same") }
}

fn main() {
  round_trip("one row", "a*5000001", 1)
  round_trip("one empty column", "0*2500001 .", 0)
  round_trip("a square", "1fr*2234 a*2234", 1)
  round_trip("a long name above many rows", "{"n".repeat(100_000)} a\n0*1000000 . a", 2)
  round_trip("a long name repeated", "{"n".repeat(9_999)}*1001", 1)

  var names = "", nested = ""
  for at in 0..250_000 {
    names.add("n{at}{if at % 500 == 499 { "\n" } else { " " }}")
    nested.add("n{at}:\na b\n")
  }

  round_trip("an area in every cell, and a drawing in each", names + nested, 250_000)
}
