// Parses and draws the largest drawings that the default max_expansion allows, and large ones that
// are written in full. Any work that grew with the square of the input would never finish.
import gridareas

fn round_trip(title: Str, text: Str, areas: Int) {
  start = Clock.monotonic()
  layout = gridareas.parse(text)
  parsed = Clock.monotonic()
  drawn = layout.draw()
  Console.print("{title}: parsed in {parsed - start}, drawn in {Clock.monotonic() - parsed}")
  if layout.grid.areas.size != areas { panic("{title}: the number of areas is wrong") }
  if gridareas.parse(drawn) != layout { panic("{title}: it doesn't read back the same") }
}

fn refuse(title: Str, text: Str, line: Int, problem: Str) {
  start = Clock.monotonic()
  _ = gridareas.parse(text) catch e {
    Console.print("{title}: refused in {Clock.monotonic() - start}")
    if e.line != line or e.problem.name != problem { panic("{title}: {e}") }
    return
  }

  panic("{title}: it was accepted")
}

// The search for the first error goes on past the first that it finds.
fn refuse_large_ones() {
  refuse("a flaw above a bad line", "1fr*2230 a*2230\na*2229 .\nb,", 2, "not_a_rectangle")

  // Each name has a hole in the last row, and none is a stray.
  tops = List.filled_by(250_000, at => "n{at}*2").join(" ")
  sides = List.filled_by(250_000, at => "n{at} .").join(" ")
  refuse("a hole in every area", "1fr*2 {tops}\n{sides}", 2, "not_a_rectangle")

  nested = List.filled_by(250_000, at => "a.n{at}:\nb c b\n").join("")
  refuse("a flaw in every drawing", "a\n{nested}a:\nb,", 3, "not_a_rectangle")
}

fn main() {
  refuse_large_ones()
  round_trip("one row", "a*5000001", 1)
  round_trip("one empty column", "0*2500001 .", 0)
  round_trip("a square", "1fr*2234 a*2234", 1)
  round_trip("a long name above many rows", "{"n".repeat(100_000)} a\n0*1000000 . a", 2)
  round_trip("a long name repeated", "{"n".repeat(9_999)}*1001", 1)

  var names = "", nested = ""
  for at in 0..250_000 {
    names.add("n{at}{if at % 500 == 499 { "\n" } else { " " }}")
    nested.add("n{at}:\na b\n")
  }

  round_trip("an area in every cell, and a drawing in each", names + nested, 250_000)
}
