import ./sizes

const screen = Settings {
  width: 1000,
  height: 500,
  column_gap: 0,
  row_gap: 0,
  font_size: 10,
  pixels_per_inch: 300,
}

fn length_of(word: Str, settings: Settings = screen) -> Ticks {
  some(:amount(number, unit)) = sizes.parse_size(word) else panic("{word} is an amount")
  fixed_length(number, unit, 200, settings)
}

test "each unit is as long as README.md says" {
  (word, pixels) = each(
    ("7", 7),
    ("7px", 7),
    ("1in", 300),
    ("72pt", 300),
    ("2.54cm", 300),
    ("25.4mm", 300),
    ("1em", 10),
    ("1rem", 10),
    ("1ch", 5),
    ("1vw", 10),
    ("1vh", 5),
    ("33.5%", 67),
    ("9e18px", 9_000_000_000_000_000_000),
  )

  expect length_of(word) == i128(pixels) * ticks_per_pixel
}

test "a whole number of pixels is exact" (pixels: Pixels) {
  expect length_of("{pixels}px") == pixels * ticks_per_pixel
}

test "an inch is exact in every unit, at any resolution" (pixels_per_inch: Pixels) {
  word = each("1in", "72pt", "2.54cm", "25.4mm")
  expect length_of(word, Settings { ..screen, pixels_per_inch })
    == pixels_per_inch * ticks_per_pixel
}

expect length_of(each("1e19px", "1e30px", "1e38px", "1e308in")) == too_long
expect length_of(each("0px", "1e-20px", "5e-324in")) == 0
expect length_of("1e308em", Settings { ..screen, font_size: 0 }) == 0

expect rounded(length_of(each("0.5px", "0.12pt", "1.4999999999999998px"))) == 1
expect rounded(length_of("0.49999999999999994px")) == 0

test "weights keep the proportions of shares of any size" {
  shares = each([0.1, 0.0, 0.3], [1e-323, 0.0, 3e-323], [5e307, 0.0, 1.5e308])
  [small, nothing, large] = weights_of(shares) else panic("each share has a weight")
  expect small > 0 and nothing == 0 and large == 3 * small
}

expect weights_of([1e-300, 1e300]) == [0, 10_000_000_000_000_000_000]

test "the table has each power of ten" {
  at = each(0..39)
  expect "{powers_of_ten[at]}" == "1{"0".repeat(at)}"
}
