// Parses, draws, measures and changes the largest drawings that the default max_expansion allows,
// and large ones that are written in full. Any work that grew with the square of the input would
// never finish.
import gridareas { Layout }

// Returns a piece of text for each of the names n0 to n249999.
fn for_many_names(piece: fn(Str) -> Text) -> List<Text> {
  List.filled_by(250_000, at => piece("n{at}"))
}

// Returns a layout with those names in rows of this length, and the drawing "a b" in each area.
fn drawing_in_every_area(row_length: Size = 250_000) -> Text {
  rows = for_many_names(name => name).chunks(row_length).map(row => "{row.join(" ")}\n")
  rows.join("") + for_many_names(name => "{name}:\na b\n").join("")
}

// Returns a layout in which this drawing is nested 5,000 deep, each time in the area `a`.
fn deep_nest(drawing: Str) -> Text {
  "a\n" + List.filled_by(5000, depth => "a{".a".repeat(depth)}:\n{drawing}\n").join("")
}

fn round_trip(title: Str, text: Str, areas: Int) {
  start = Clock.monotonic()
  layout = gridareas.parse(text)
  parsed = Clock.monotonic()
  drawn = layout.draw()
  Console.print("{title}: parsed in {parsed - start}, drawn in {Clock.monotonic() - parsed}")
  if layout.grid.areas.size != areas { panic("{title}: the number of areas is wrong") }
  if gridareas.parse(drawn) != layout { panic("{title}: it doesn't read back the same") }
}

fn refuse(title: Str, text: Str, line: Int, problem: Str) {
  start = Clock.monotonic()
  _ = gridareas.parse(text) catch e {
    Console.print("{title}: refused in {Clock.monotonic() - start}")
    if e.line != line or e.problem.name != problem { panic("{title}: {e}") }
    return
  }

  panic("{title}: it was accepted")
}

// The search for the first error goes on past the first that it finds.
fn refuse_large_ones() {
  refuse("a flaw above a bad line", "1fr*2230 a*2230\na*2229 .\nb,", 2, "not_a_rectangle")

  // Each name has a hole in the last row, and none is a stray.
  tops = for_many_names(name => "{name}*2").join(" ")
  sides = for_many_names(name => "{name} .").join(" ")
  refuse("a hole in every area", "1fr*2 {tops}\n{sides}", 2, "not_a_rectangle")

  nested = for_many_names(name => "a.{name}:\nb c b\n").join("")
  refuse("a flaw in every drawing", "a\n{nested}a:\nb,", 3, "not_a_rectangle")

  hidden = for_many_names(name => "a.{name}:\nb # \u{2028}c\n").join("")
  refuse("a break in every drawing", "a\n{hidden}a:\nb,", 3, "break_in_comment")
  refuse("a break after a long comment", "a #{"é".repeat(5_000_000)}\u{c}", 1, "break_in_comment")
}

// The area at `path` should have this x and width, in a layout that's a million pixels wide.
fn measure(title: Str, text: Str, path: Str, x: Int, width: Int) {
  layout = gridareas.parse(text)
  start = Clock.monotonic()
  measured = layout.measure(1_000_000, 1_000_000)
  Console.print("{title}: measured in {Clock.monotonic() - start}")
  box = measured.box(path) else panic("{title}: the area has no box")
  if box.x != x or box.width != width { panic("{title}: the box is {box}") }
}

// Returns a share and 20 floors. Each falls short only once the one after it has got its floor.
fn floors_in_turn() -> Text {
  var tracks = List<(F64, F64)>(), length = 1.0, weight = 1.0, per_fr = 1.5
  for _ in 0..20 {
    tracks.push((per_fr * 2.0 * weight, 2.0 * weight))
    (length, weight) = (length + per_fr * 2.0 * weight, 3.0 * weight)
    per_fr += (per_fr - length / weight) * 0.6
  }

  "1fr " + tracks.map(((floor, share)) => "minmax({floor / length * 1e6}px,{share}fr)").join(" ")
}

fn measure_large_ones() {
  measure("five million shares", "a*4000000 b*1000000", "b", 800_000, 200_000)
  measure("a million tenths", "0.1px*1000000\n.*999995 a*5", "a", 100_000, 0)

  // The floors rise from 0 to 1.5 pixels. Those above sqrt(3) / 2 hold, and the rest get that.
  floors = List.filled_by(1_000_000, at => "minmax({F64(at) * 1.5e-6}px,1fr)").join(" ")
  measure("a million different floors", "{floors}\na*100000 .*900000", "a", 0, 86_603)

  tiny = "1e-9fr ".repeat(1_000_000)
  measure(
    "a million shares, and 20 rounds",
    "{tiny}{floors_in_turn()}\na*1000021",
    "a",
    0,
    1_000_000,
  )

  measure("five thousand deep", deep_nest("1px 1fr\n. a"), "a{".a".repeat(5000)}", 5000, 995_000)

  // Written out, these areas' paths would take 25 GB.
  long = "n".repeat(100_000)
  names = for_many_names(name => name).join(" ")
  measure("many areas under a long path", "{long}\n{long}:\n{names}", "{long}.n1", 4, 4)

  measure("a drawing in every area", drawing_in_every_area(), "n1.b", 6, 2)
}

// `expected` is what's left of the changed drawing and of the nested ones, or the error.
fn change(title: Str, layout: Layout, path: Str?, name: Str, placement: Str, expected: Str) {
  start = Clock.monotonic()
  outcome = outcome_of(layout, path, name, placement) catch e { "{e}" }
  Console.print("{title}: changed in {Clock.monotonic() - start}")
  if not outcome.ends_with(expected) { panic("{title}: {outcome}") }
}

fn outcome_of(layout: Layout, path: Str?, name: Str, placement: Str) -> Text {
  changed = if path is some(inner) {
    layout.with_name_inside(inner, name, placement)
  } else {
    layout.with_name(name, placement)
  }

  grid = if path is some(inner) { changed.nested[inner] } else { changed.grid }
  "areas {grid.areas.size}, empty {grid.empty_cells.size}, nested {changed.nested.size}"
}

fn change_large_ones() {
  row = gridareas.parse("a*5000001")
  change("emptying a row", row, none, ".", "a", "areas 0, empty 5000001, nested 0")
  change("a hole at the end", row, none, "b", "column -2", "but not have row 1, column 5000000")

  // Written out, this name's cells would take 5 TB.
  long = "n".repeat(1_000_000)
  change("a long name in every cell", row, none, long, "a", "areas 1, empty 0, nested 0")
  change("and again", row.with_name(long, "a"), none, "a", "column 1", "areas 2, empty 0, nested 0")

  square = gridareas.parse("1fr*2234 .*1117 a .*1116")
  change("among empty cells", square, none, ".", "a", "areas 0, empty 4990756, nested 0")

  busy = gridareas.parse(drawing_in_every_area())
  half = "from 1 span 125000"
  change("half of the areas", busy, none, "n0", half, "areas 125001, empty 0, nested 125001")
  change("one of many drawings", busy, "n7", "a", "b", "areas 1, empty 0, nested 250000")

  deep = gridareas.parse(deep_nest("a"))
  change("a deep nest", deep, "a.a", "b", "a", "areas 1, empty 0, nested 2")
}

fn main() {
  change_large_ones()
  refuse_large_ones()
  measure_large_ones()
  round_trip("one row", "a*5000001", 1)
  round_trip("one empty column", "0*2500001 .", 0)
  round_trip("a square", "1fr*2234 a*2234", 1)
  round_trip("a long name above many rows", "{"n".repeat(100_000)} a\n0*1000000 . a", 2)
  round_trip("a long name repeated", "{"n".repeat(9_999)}*1001", 1)
  round_trip("an area in every cell, and a drawing in each", drawing_in_every_area(500), 250_000)
}
