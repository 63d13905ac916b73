import gridareas { Grid, parse }

pub fn areas_of(grid: Grid) -> List<Text> { grid.areas.map((name, rect) => "{name}: {rect}") }

// Returns the message that a drawing is refused with.
pub fn refusal(text: Str) -> Text {
  _ = parse(text) catch e { return "{e}" }
  "accepted"
}
