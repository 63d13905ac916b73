// What a layout is measured with.

pub const largest_setting = 1_000_000

pub type Pixels = Int where 0 <= it <= largest_setting

pub data Settings {
  width: Pixels,
  height: Pixels,
  column_gap: Pixels,
  row_gap: Pixels,
  font_size: Pixels,
  pixels_per_inch: Pixels,
}

pub table Setting | label: Str {
  width           | "the width"
  height          | "the height"
  column_gap      | "the column gap"
  row_gap         | "the row gap"
  font_size       | "the font size"
  pixels_per_inch | "the number of pixels per inch"
}
