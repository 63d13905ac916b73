// What the tests share. Each refusal is the error's message, or "accepted".
import gridareas { Grid, parse }

// README.md's example.
pub const page = """
        200px  1fr*2
  60px  head*3
  1fr   side   main main
  40px  .      foot foot

  main:
    chart legend
  """

pub fn areas_of(grid: Grid) -> List<Text> { grid.areas.map((name, rect) => "{name}: {rect}") }

pub fn parse_refusal(text: Str) -> Text {
  _ = parse(text) catch e { return "{e}" }
  "accepted"
}

pub fn measure_refusal(text: Str, width: Int, height: Int, gap: Int = 0) -> Text {
  _ = parse(text).measure(width, height, column_gap: gap, row_gap: gap) catch e { return "{e}" }
  "accepted"
}

pub fn change_refusal(text: Str, name: Str, placement: Str) -> Text {
  layout = parse(text)
  _ = layout.with_name(name, placement) catch e { return "{e}" }
  "accepted"
}
