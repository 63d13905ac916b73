import gridareas { Measurement, NoDrawing, Setting, Shortage, parse }
import ./helpers { measure_refusal, page }

fn xs(measured: Measurement) -> List<Int> { measured.boxes().map((_, box) => box.x) }

fn widths(measured: Measurement) -> List<Int> { measured.boxes().map((_, box) => box.width) }

fn listed(measured: Measurement) -> List<Text> {
  measured.boxes().map((path, box) => "{path} {box}")
}

test "a page is measured into boxes, which include the gaps that they span" {
  measured = parse(page).measure(1000, 600, column_gap: 10, row_gap: 20)
  expect listed(measured) == [
    "head (0, 0, 1000, 60)",
    "side (0, 80, 200, 460)",
    "main (210, 80, 790, 460)",
    "foot (210, 560, 790, 40)",
    "main.chart (210, 80, 390, 460)",
    "main.legend (610, 80, 390, 460)",
  ]

  for path, box in measured.boxes() { expect measured.box(path) == box }
  expect measured.box(each("", "chart", "side.chart", "main.", ".main")) is none
}

test "the same page is measured at another size" {
  measured = parse(page).measure(1366, 768, column_gap: 10, row_gap: 20)
  expect listed(measured).has(
    each(
      "main (210, 80, 1156, 628)",
      "foot (210, 728, 1156, 40)",
      "main.legend (793, 80, 573, 628)",
    )
  )
}

test "a placement has a box, or is refused as it is on the grid" {
  measured = parse(page).measure(1000, 600, column_gap: 10, row_gap: 20)
  expect "{measured.place("row 3")}" == "(0, 560, 1000, 40)"
  expect measured.place("from side-end span 2") == measured.box("main")
  expect measured.place("row 4") fails :outside(:row, 3)
  expect measured.place("chart") fails :unknown_area("chart")
}

test "a placement may be inside any area that has a drawing" {
  measured = parse(page).measure(1000, 600, column_gap: 10, row_gap: 20)
  expect "{measured.place_inside("main", "column -1")}" == "(610, 80, 390, 460)"
  expect measured.place_inside("main", "row 2") fails :outside(:row, 1)
  path = each("side", "main.chart", "chart", "")
  message = "{measured.place_inside(path, each("row 1", "?"))}" catch NoDrawing(e) { "{e}" }
  expect message == "there's no drawing inside '{path}'"
}

test "a nested drawing is measured in its area's box" {
  text = "100px 1fr\nside main\nmain:\n300px 1fr\nchart legend"
  expect measure_refusal(text, 400, 100, gap: 10)
    == "the columns of 'main' need 310px, and have 290px"
  expect listed(parse(text).measure(420, 100, column_gap: 10))[2..]
    == ["main.chart (110, 0, 300, 100)", "main.legend (420, 0, 0, 100)"]
}

test "a percentage is of its own drawing, and vw and vh are of the whole" {
  measured = parse("a b\nb.c:\n10% 10vw 10vh\nd e f\nb:\n. c").measure(400, 50)
  expect listed(measured)[2..] == [
    "b.c (300, 0, 100, 50)",
    "b.c.d (300, 0, 10, 50)",
    "b.c.e (310, 0, 40, 50)",
    "b.c.f (350, 0, 5, 50)",
  ]
}

test "of several that are too small, the shallowest is first, then the text's order, then columns" {
  (text, first) = each(
    ("a b\na.c:\n99\nd\na:\nc\nb:\n99 e", "the rows of 'b'"),
    ("a b\nb:\n99 e\na:\n99\nc", "the rows of 'b'"),
    ("a b\na:\nc\nb:\nc\nb.c:\n99 d\na.c:\n99 d", "the rows of 'b.c'"),
    ("a\na:\n99\n99 b", "the columns of 'a'"),
    ("99 a\na:\n99\nb", "the rows of the outermost drawing"),
  )

  expect measure_refusal(text, 10, 10).cut_text(" need").0 == first
}

test "edges are rounded to the nearest pixel, halves up" {
  plain = parse("a b c").measure(100, 10)
  expect xs(plain) == [0, 33, 67] and widths(plain) == [33, 34, 33]
  spaced = parse("a b c").measure(100, 10, column_gap: 4)
  expect xs(spaced) == [0, 35, 69] and widths(spaced) == [31, 30, 31]
  expect widths(parse("a b").measure(5, 1)) == [3, 2]
  expect widths(parse("33.3% 33.3% 33.4%\na b c").measure(1000, 10)) == [333, 333, 334]
}

test "a share is never shorter than its floor" {
  text = "minmax(300px,1fr) minmax(220px,1fr) 2fr\na b c"
  expect widths(parse(text).measure(1600, 10)) == [400, 400, 800]
  expect widths(parse(text).measure(900, 10)) == [300, 220, 380]
  expect widths(parse(text).measure(520, 10)) == [300, 220, 0]
  expect measure_refusal(text, 519, 10)
    == "the columns of the outermost drawing need 520px, and have 519px"
}

test "rows have floors too" {
  layout = parse("a b minmax(2em,1fr)*2")
  expect listed(layout.measure(10, 64)) == ["a (0, 0, 5, 64)", "b (5, 0, 5, 64)"]
  expect layout.measure(10, 63) fails :too_small(Shortage {
    path: none,
    axis: :row,
    has: 63,
    needs: some(64),
  })
}

test "fixed sizes follow the font size and the pixels per inch" {
  layout = parse("1in 36pt 2em 4ch 10vh 25% auto\na b c d e f g")
  expect widths(layout.measure(1060, 500, column_gap: 10)) == [96, 48, 32, 32, 50, 250, 492]
  expect widths(layout.measure(1060, 500, column_gap: 10, font_size: 10, pixels_per_inch: 300))
    == [300, 150, 20, 20, 50, 250, 210]
}

test "a track of length 0 has its gaps, and spare room stays at the end" {
  measured = parse("100px 0fr 50px\na b c").measure(400, 10, column_gap: 10)
  expect xs(measured) == [0, 110, 120] and widths(measured) == [100, 0, 50]
}

test "huge numbers are measured or refused" {
  expect widths(parse("1e308fr*2\na b").measure(100, 10)) == [50, 50]
  expect measure_refusal("1e308in a", 100, 10)
    == "the rows of the outermost drawing need a length too large to count, and have 10px"
}

expect measure_refusal("a", -1, 10) == "the width has to be from 0 to 1,000,000, but is -1"

test "each setting is from 0 to 1,000,000, and the first that isn't is named" {
  at = each(0..6)
  value = each(Int.min_value(), -1, 0, 1_000_000, 1_000_001, Int.max_value())
  given = List.filled_by(6, index => if index < at { 1 } else { value })
  [width, height, column_gap, row_gap, font_size, per_inch] = given else panic("there are six")
  layout = parse("a")
  _ = layout.measure(width, height, column_gap, row_gap, font_size, per_inch) catch e {
    expect e == :out_of_range(Setting.all[at], value) and value is not 0 | 1_000_000
    return
  }

  expect value is 0 | 1_000_000
}

test "percentages that total over 100 are refused once the drawing is long enough" {
  layout = parse("16.67%*6\na b c d e f")
  expect layout.measure(2499, 100).boxes().size == 6
  expect layout.measure(2500, 100) fails :too_small(_)
}
