import ./sizes { parse_size }

const defaults = Settings {
  width: 0,
  height: 0,
  column_gap: 0,
  row_gap: 0,
  font_size: 16,
  pixels_per_inch: 96,
}

// Gives each track as its two edges.
fn edges(words: Str, length: Pixels, gap: Pixels) -> Text {
  sizes = words.words().map(word => parse_size(word) else panic("{word} is a size"))
  extents = measure_tracks(sizes, length, gap, defaults) catch e {
    return if e.needs is some(needs) { "needs {needs}" } else { "too large" }
  }

  extents.map(extent => "{extent.start}-{extent.end}").join(" ")
}

// Shares take all that's left, and if there are none it stays at the end.
test edges {
  "auto 1fr 2fr", 100, 0      => "0-25 25-50 50-100"
  "0.1fr 0.3fr", 100, 0       => "0-25 25-100"
  "10px 0fr 50%", 110, 5      => "0-10 15-15 20-70"
  "1fr 1fr 1fr", 10, 5        => "0-0 5-5 10-10"
  "5e-324fr 10px", 100, 0     => "0-90 90-100"
  "1e308fr 1e308fr 1fr", 8, 0 => "0-4 4-8 8-8"
  "auto", 0, 1_000_000        => "0-0"
}

// Edges are rounded, and not lengths. A half goes up, even where floats would fall just short.
test edges {
  "1fr 1fr 1fr 1fr 1fr 1fr", 3, 0 => "0-1 1-1 1-2 2-2 2-3 3-3"
  "0.1fr 0.5fr", 3, 0             => "0-1 1-3"
  "0.7px 0.1px 0.7px", 9, 0       => "0-1 1-1 1-2"
  "0.5px 2.54cm 1fr", 100, 0      => "0-1 1-97 97-100"
}

// A floor can take enough from the others that one of them falls short in turn.
test edges {
  "minmax(30px,1fr) minmax(50px,1fr) 1fr", 100, 0     => "0-30 30-80 80-100"
  "minmax(10px,1fr) 1fr", 100, 0                      => "0-50 50-100"
  "minmax(30px,0fr) 10px", 100, 0                     => "0-30 30-40"
  "minmax(75%,1fr) 1fr", 110, 10                      => "0-75 85-110"
  "minmax(60px,1e-300fr) 1e300fr", 100, 0             => "0-60 60-100"
  "minmax(50.2px,1fr) minmax(50.2px,9fr) 1fr", 100, 0 => "0-50 50-100 100-100"
}

// What's needed is rounded before it's compared.
test edges {
  "100.4px 1fr", 100, 0                 => "0-100 100-100"
  "100.5px 1fr", 100, 0                 => "needs 101"
  "60px minmax(31px,1fr)", 100, 10      => "needs 101"
  "50% 50% 1px", 10, 20                 => "needs 41"
  "9e18px", 100, 0                      => "needs 9000000000000000000"
  "9e18px 9e18px", 100, 0               => "too large"
  "1e308in minmax(1e308in,1fr)", 100, 0 => "too large"
}
