// Compares `measure` with the plain version, on generated layouts and sizes.
import gridareas { Grid, Layout, Measurement, PixelBox, TrackSize, Unit, parse }
import random
import ./plain_measuring { Fraction, Given, plain_axis, ratio }
import ./plans { LayoutPlan }

fn random_size(edit rng: random.Rng, number: fn(edit random.Rng) -> F64) -> TrackSize {
  unit = Unit.all[rng.below(Unit.all.size)]
  match rng.below(6) {
    0 => :auto
    1 => :amount(number(edit rng), :fr)
    2 | 3 if unit != :fr => :minmax(number(edit rng), unit, number(edit rng))
    else => :amount(number(edit rng), unit)
  }
}

// These have few enough digits that every edge should be exact, and many lie on half a pixel.
fn short_number(edit rng: random.Rng) -> F64 { F64.from_decimal(rng.below(26), -rng.below(3)) }

fn long_number(edit rng: random.Rng) -> F64 {
  exponent = [0, 0, 0, 1, 1, 1, -5, -18, -310, 17, 307][rng.below(11)]
  F64.from_decimal(rng.below(10.pow(17)), exponent - 16)
}

fn random_given(edit rng: random.Rng) -> Given {
  most = [30, 3000, 1_000_000][rng.below(3)]
  Given {
    width: rng.below(most + 1),
    height: rng.below(most + 1),
    gaps: (rng.below(most / 100 + 2), rng.below(most / 100 + 2)),
    font: rng.below(most / 30),
    inch: rng.below(most / 30),
  }
}

fn measured(layout: Layout, given: Given) -> Measurement {
  layout.measure(given.width, given.height, given.gaps.0, given.gaps.1, given.font, given.inch)
}

// Returns each track's rounded edges, or fails with the path, the axis and the two lengths.
fn plain_tracks(
  name: Str,
  sizes: [TrackSize],
  length: Int,
  gap: Int,
  given: Given,
) -> List<(Int, Int)> {
  axis = plain_axis(sizes, length, gap, given)
  needs = axis.needs.rounded() else panic("short numbers can be counted")
  if needs > length { fail Refusal { text: "{name} {length} {needs}" } }
  axis.edges.map(((start, end)) => (start.rounded() else -1, end.rounded() else -1))
}

data Refusal { text: Text }

fn add_plain_boxes(
  edit boxes: Map<Text, PixelBox>,
  path: Str,
  grid: Grid,
  box: PixelBox,
  given: Given,
) {
  columns = plain_tracks("{path} column", grid.column_sizes, box.width, given.gaps.0, given)
  rows = plain_tracks("{path} row", grid.row_sizes, box.height, given.gaps.1, given)
  for name, rect in grid.areas {
    (left, right) = (columns[rect.columns.start - 1].0, columns[rect.columns.end - 2].1)
    (top, bottom) = (rows[rect.rows.start - 1].0, rows[rect.rows.end - 2].1)
    boxes["{path}.{name}".trim_prefix(".")] = PixelBox {
      x: box.x + left,
      y: box.y + top,
      width: right - left,
      height: bottom - top,
    }
  }
}

fn plain_outcome(layout: Layout, given: Given) -> Text {
  var boxes = Map<Text, PixelBox>()
  whole = PixelBox { x: 0, y: 0, width: given.width, height: given.height }
  add_plain_boxes(edit boxes, "", layout.grid, whole, given) catch e { return e.text }
  for depth in 1..=layout.nested.size {
    for path, grid in layout.nested {
      if path.split('.').count() != depth { continue }
      add_plain_boxes(edit boxes, path, grid, boxes[path], given) catch e { return e.text }
    }
  }

  "{boxes}"
}

fn outcome(layout: Layout, given: Given) -> Text {
  measurement = measured(layout, given) catch e {
    :too_small(short) = e else panic("{e}")
    return "{short.path else ""} {short.axis.name} {short.has} {short.needs else -1}"
  }

  for path, box in measurement.boxes() {
    (parent, name) = path.cut_last('.')
    placed = if name is some(area) {
      measurement.place_inside(parent, area)
    } else {
      measurement.place(path)
    }

    expect measurement.box(path) == box and placed == box
  }

  "{measurement.boxes()}"
}

// A plan's own sizes would seldom fit, so each is replaced. Its cells all have counts.
fn with_short_sizes(plan: LayoutPlan, edit rng: random.Rng) -> Text {
  var text = ""
  for line in plan.text().lines() {
    for word in line.words() {
      is_size = not word.has('*') and not word.ends_with(":")
      text.add(if is_size { "{random_size(edit rng, short_number)} " } else { "{word} " })
    }

    text.add("\n")
  }

  text
}

test "a layout has just the boxes, or the error, of the plain version" (
  plan: LayoutPlan,
  seed: u64,
) {
  var rng = random.new(seed)
  text = with_short_sizes(plan, edit rng)
  given = random_given(edit rng)
  expect (text, given, outcome(parse(text), given))
    == (text, given, plain_outcome(parse(text), given))
}

test "with numbers of any size, each edge is right to a thousandth of a pixel" (seed: u64) {
  var rng = random.new(seed)
  sizes = List.filled_by(1 + rng.below(5), _ => random_size(edit rng, long_number))
  given = random_given(edit rng)
  layout = parse(sizes.map(size => "{size}").join(" ") + "\n.*{sizes.size}")
  plain = plain_axis(sizes, given.width, given.gaps.0, given)
  measurement = measured(layout, given) catch e {
    :too_small(short) = e else panic("{e}")
    expect is_near(short.needs, plain.needs) and (short.needs else Int.max_value()) > given.width
    return
  }

  for at, (start, end) in plain.edges {
    box = measurement.place("column {at + 1}")
    expect is_near(box.x, start) and is_near(box.x + box.width, end)
  }
}

test "every short run of floors agrees with the plain version" {
  words: List<Text> = ["1fr", "2.5px", "minmax(3px,1fr)", "minmax(5px,1fr)", "minmax(7px,3fr)"]
  chosen = [each(0..5), each(0..5), each(0..5), each(0..5)].map(at => words[at])
  layout = parse("{chosen.join(" ")}\na b c d")
  for width in 10..24 {
    given = Given { width, height: 1, gaps: (0, 0), font: 16, inch: 96 }
    expect (chosen, width, outcome(layout, given)) == (chosen, width, plain_outcome(layout, given))
  }
}

fn is_near(pixels: Int?, exact: Fraction) -> Bool {
  [-1, 1].any(side => exact.plus(ratio(side, 1000)).rounded() == pixels)
}
