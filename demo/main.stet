// A program that uses the package. It lays out a dashboard, places a dialog on it, measures it,
// changes it, and shows what a mistake in a drawing looks like.
import gridareas { Grid }

const dashboard = """
        200px  1fr*2
  60px  head*3
  1fr*2 side   main main
  40px  .      foot foot

  main:
    2fr    1fr
    chart  legend
  """

fn print_areas(title: Str, grid: Grid) {
  Console.print("{title}:")
  for name, rect in grid.areas { Console.print("  {name} is at {rect}") }
}

fn main() {
  layout = gridareas.parse(dashboard)
  print_areas("The page", layout.grid)
  for path, grid in layout.nested { print_areas("Inside {path}", grid) }

  dialog = layout.grid.place("from side-end span 2")
  Console.print("\nThe dialog goes at {dialog}.")

  measured = layout.measure(1000, 600, column_gap: 10, row_gap: 20)
  Console.print("\nAt 1000 by 600:")
  for path, box in measured.boxes() { Console.print("  {path} is {box}") }
  Console.print("\nDrawn out again:\n{layout.draw()}")

  changed = layout.with_name("logo", "row -1, column 1").with_name_inside("main", "chart", "legend")
  Console.print("With a logo, and no legend:\n{changed.draw()}")

  _ = gridareas.parse("head head\nhead main") catch e { Console.print("A mistake: {e}") }
}
