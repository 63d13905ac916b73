// A whole drawing, with the drawings inside its areas.
import ./drawing { draw_grid }
import ./grid { Grid }
import ./problems { ParseError, error_at }
import ./reading { read_grid }
import ./repeats { Budget }
import ./words { Word, Words, is_name, lines_of_words }

// `grid` is the outermost drawing. `nested` has all of the others, in the order they were written,
// each under its area's path, such as "main" or "main.chart". Being flat, it can hold any depth.
pub type Layout { pub readonly grid: Grid, pub readonly nested: Map<Text, Grid> }

pub Layout is Equal

// Returns the drawing inside the area at this path, or none if there isn't one.
pub fn Layout.inside(self, path: Str) -> read Grid? { @nested.get(path) }

// Draws the layout as text that parses to an equal layout. Repeats are written out in full.
pub fn Layout.draw(self) -> Text {
  claim terminates

  var text = @grid.draw()
  for path, grid in @nested { text.add("\n{path}:\n{draw_grid(grid, "  ")}") }
  text
}

// A heading, without its colon, and the lines below it.
type Section { heading: Word, lines: List<Words> }

pub fn read_layout(text: Str, max_expansion: Size) -> Layout fails ParseError {
  var outermost = List<Words>(), sections = List<Section>()
  for words in take lines_of_words(text) {
    if read_heading(words) is some(heading) {
      sections.push(Section { heading, lines: [] })
    } else if sections.is_empty() {
      outermost.push(words)
    } else {
      sections[sections.size - 1].lines.push(words)
    }
  }

  var budget = Budget.new(max_expansion), nested = Map<Text, Grid>()
  grid = read_grid(outermost, Word { text: "", line: 1, column: 1 }, edit budget)
  for section in sections {
    path = section.heading.text
    if nested.has(path) { fail error_at(section.heading, :drawn_twice(path)) }
    nested[path] = read_grid(section.lines, section.heading, edit budget)
  }

  // This waits until all are read, so that they may come in any order.
  layout = Layout { grid, nested }
  if sections.first_where(section => not layout.has_area(section.heading.text)) is some(orphan) {
    fail error_at(orphan.heading, :no_such_area(orphan.heading.text))
  }

  layout
}

// Returns none if the line isn't meant as a heading.
fn read_heading(words: [Word]) -> Word? fails ParseError {
  word = try words.first()
  path = try word.text.strip_suffix(":")
  if words.size > 1 or not path.split('.').all(is_name) { fail error_at(word, :bad_heading) }
  Word { ..word, text: path }
}

fn Layout.has_area(self, path: Str) -> Bool {
  (parent, last) = path.cut_last('.')
  name = last else return @grid.areas.has(path)
  @inside(parent) is some(grid) and grid.areas.has(name)
}
