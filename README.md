# gridareas

gridareas is a Stet package for laying out dashboards, figure panels and page templates. You draw the layout as text, in rows of names such as `head head` above `side main`, and each name becomes a rectangular area. The package tells you which rows and columns each area covers, and which pixels it gets at a given size. It can also add and resize areas, and draw the result as text again. It paints nothing, so you can use it with any screen or file format.

## Getting started

Add the package to your project with `stet add PATH/TO/THIS/FOLDER local/gridareas`. Then save this program as src/main.stet, and run it with `stet run`.

```stet
import local/gridareas

const page = """
        200px  1fr*2
  60px  head*3
  1fr   side   main main
  40px  .      foot foot

  main:
    chart legend
  """

fn main() {
  // Parse the drawing, to find each area's rows and columns.
  layout = gridareas.parse(page)
  for name, rect in layout.grid.areas { Console.print("{name}: {rect}") }

  // Find the cells for something else, such as a dialog.
  dialog = layout.grid.place("from side-end span 2")
  Console.print("dialog: {dialog}")

  // Measure the layout, to find each area's x, y, width and height in pixels.
  measured = layout.measure(1000, 600, column_gap: 10, row_gap: 20)
  for path, box in measured.boxes() { Console.print("{path}: {box}") }

  if measured.box("main.chart") is some(chart) {
    Console.print("The chart is {chart.width} by {chart.height}, at x {chart.x} and y {chart.y}.")
  }
}
```

It prints:

```
head: row 1, columns 1-3
side: row 2, column 1
main: row 2, columns 2-3
foot: row 3, columns 2-3
dialog: row 2, columns 2-3
head: (0, 0, 1000, 60)
side: (0, 80, 200, 460)
main: (210, 80, 790, 460)
foot: (210, 560, 790, 40)
main.chart: (210, 80, 390, 460)
main.legend: (610, 80, 390, 460)
The chart is 390 by 460, at x 210 and y 80.
```

The first line of `page` gives the columns' sizes: one of 200 pixels, and two that share the rest. Each of the next three lines is a row, with its size on the left. `head*3` is short for `head head head`, and the dot is an empty cell. The heading `main:` begins a second drawing, which goes inside the area `main`. demo/main.stet is a longer program.

## Drawings

Each line is a row, and spaces or tabs separate its cells. A line ends at LF, CR LF or CR. Blank lines and indentation don't matter.

| Write | For |
|-|-|
| `head`, `front-end`, `图表` | A cell of the area with that name |
| `.` or `....` | One empty cell |
| `200px 1fr` on a line of their own | The columns' sizes, one for each, above or below the rows |
| `60px head head` or `head head 60px` | A row's size. Any size that's left out is `auto`. A bare number at either end of a row is its size, so `60 px head` has an area named `px`. |
| `head*3`, `.*2`, `1fr*4` | That cell or column size, so many times |
| `1fr*3 side main` | That row, three times |
| `main:` on a line of its own | The drawing inside `main`, which runs to the next heading. It has its own names, sizes and lines. `main.chart:` goes a level deeper. |

A *path* leads to an area through the drawings around it, so `main.chart` is the area `chart` of the drawing inside `main`. A *track* is a row or a column.

### Names

A name begins with a letter or `_`. After that it may have letters, combining marks, digits, `_` and `-`, in any script. These are the exceptions:

- `auto`, `min-content` and `max-content` are sizes in CSS, so they can't be names.
- A name can't have the blank letters U+115F, U+1160, U+3164 and U+FFA0, which show as nothing.
- It can't have an enclosing mark such as U+20DD, a joiner (U+200C or U+200D), or a middle dot (`·` or `・`).

If a heading or a placement asks for one of those sizes, or for a word with a blank letter, the error is that there's no such area or line.

### Sizes

A size is `auto`, or a number from 0 up, alone or with one of `fr % px pt mm cm in em rem ch vw vh`. It may also be a share with a floor, as in `minmax(150px,1fr)`, which is one word with a fixed size first and an `fr` second. CSS's `min-content` and `max-content` aren't supported, and are refused.

### Comments

A `#` begins a comment at the start of a line, or after a space or a tab. Anywhere else it's part of its word, so `panel#1` and `a b#note` are refused. The characters U+000B, U+000C, U+0085, U+2028 and U+2029 may show as line breaks, but don't end a line, so they're refused even in a comment.

### Mistakes

Every name has to fill one solid rectangle. If one doesn't, as in `head head` above `head main`, the error points to a cell that breaks it:

    line 2, column 6: 'head' isn't one rectangle: it spans rows 1-2, columns 1-2, but is missing from row 2, column 2

If a text has several mistakes, the error is for the first line that's wrong. NOTES.md has the details.

## Placements

A placement is a few words that pick out a rectangle of cells. `grid.place(text)` returns its rows and columns.

Rows, columns and lines count from 1, so column 1 lies between lines 1 and 2. A negative number counts back from the end. The area `side` names its top and left lines `side-start`, and its bottom and right lines `side-end`.

| Write | For |
|-|-|
| `main` | That area |
| `row 2`, `column -1` | One row or column |
| `from side-end to -1` | The tracks between two lines, each given by name or number |
| `from side-end span 2` | Two tracks after a line. Without `span`, it's one. |
| `to main-end span 2`, `span 2 to main-end` | Two tracks before a line. Without `span`, it's one. |
| `rows from head-end span 2` | Any of those, for rows. Without `row` or `rows`, it's for columns. |
| `rows side, columns from 2 to -1` | Both axes |

If you give only one axis, the other covers the areas that you named, or the whole grid if you named none. A placement can name only the areas of the grid that it's resolved on, and may overlap them. It's refused if it reaches outside the grid, or doesn't end after it starts.

## Measuring

`layout.measure(width, height)` gives each area a box of pixels. It also takes a `column_gap` and a `row_gap` (0 by default), a `font_size` (16) and `pixels_per_inch` (96). Each is a whole number from 0 to 1,000,000. A box is in whole pixels from the outermost drawing's top left, and includes the gaps between the tracks that it spans.

| Size | Its length |
|-|-|
| `200`, `200px` | That many pixels |
| `1in`, `72pt`, `2.54cm`, `25.4mm` | An inch |
| `1em`, `1rem`, `2ch` | The font size |
| `1vw`, `1vh` | A hundredth of the width or height that you gave, at any depth |
| `1%` | A hundredth of what the gaps leave of that drawing's own length |
| `2fr`, `auto` | A share of what the gaps and fixed sizes leave, even if the shares total under 1. `auto` is `1fr`. |
| `minmax(150px,1fr)` | A share, or its floor if the share falls short. The others then share the rest again, until none falls short. |

One gap lies between neighboring tracks, even those of length 0, and none around the outside. If no share is above 0, the spare room stays at the right or bottom. Each track's edges are worked out to within a thousandth of a pixel, and then rounded to the nearest, halves up. A nested drawing is measured in its area's rounded box, with the same gaps.

If a drawing's gaps, fixed sizes and floors, added up and rounded, exceed its length, the whole measurement is refused:

    the columns of 'main' need 310px, and have 290px

Of several, the error is for the least deeply nested, then the first in the text, and columns before rows.

Percentages that total over 100 are refused once the drawing is long enough: `16.67%*6` is measured at a width of 2,499, and refused at 2,500. Write equal parts with `fr`, as in `1fr*6`.

## Changing

`layout.with_name(name, placement)` returns a new layout in which the placement's cells have that name, and `with_name_inside(path, name, placement)` does that on a nested drawing. The layout that you started with stays as it was. To try it, put this in place of the first example's `main`:

```stet
fn main() {
  changed = gridareas.parse(page)
    .with_name("logo", "row 3, column 1")  // A new area fills the empty cell.
    .with_name("side", "from side-end")  // side takes a column from main.
    .with_name(".", "foot")  // foot is gone, and its cells are empty.
    .with_name_inside("main", "chart", "legend")  // chart takes all of legend.

  Console.print(changed.draw().trim_end())
}
```

It prints:

```
      200px  1fr   1fr
60px  head   head  head
1fr   side   side  main
40px  logo   .     .

main:
  chart  chart
```

The placement is resolved on the drawing as it was before the change. A name that the drawing already has keeps its other cells, and rows, columns and sizes never change. An area that remains keeps the drawing inside it. **One that gives up all of its cells is gone, with its line names and every drawing inside it,** even if a new name takes exactly the same cells. The drawings that remain keep their order.

A change is refused for a path with no drawing, a bad placement, a name that a drawing couldn't have, or if any name would no longer fill one rectangle, as with `logo` at `row 1, column 2`:

    'head' wouldn't be one rectangle: it would span row 1, columns 1-3, but not have row 1, column 2

## Calls

| Call | What it gives |
|-|-|
| `parse(text)` | A `Layout`. It fails with a `ParseError`, which has a `line` and `column` in the text, and a `problem` to match on. |
| `layout.grid` | The outermost `Grid` |
| `layout.inside("main.chart")`, `layout.nested` | The grid inside one area, if it has one, or all of them by path |
| `layout.draw()`, `grid.draw()` | Text that parses to an equal value. Comments are gone, and repeats are written out. |
| `grid.areas` | Each name's `Rect`, in reading order. Its `rows` and `columns` are each a `Span`, with the lines `start` and `end`, and `last()` and `count()`. |
| `grid.empty_cells`, `grid.name_at(cell)` | Each `Cell` that has no name, or one cell's name |
| `grid.row_sizes`, `grid.column_sizes`, `grid.count(:row)` | Each track's size, such as `:auto`, `:amount(1.5, :fr)` or `:minmax(150.0, :px, 1.0)`, or how many there are |
| `grid.line(:column, "side-end")`, `grid.line_names(:row)` | A named line's number, or every line's names |
| `grid.place(text)` | A `Rect`. It fails with a `PlacementError`. |
| `layout.with_name(name, text)`, `layout.with_name_inside("main", name, text)` | A new `Layout`. Both fail with a `PlacementError` or a `ChangeError`, and the second with `NoDrawing` too. A `ChangeError` is `:bad_name(word)` or `:not_a_rectangle(hole)`. A `Hole` has the `name`, the `outline` around its cells, and a `cell` in that which it would lack. |
| `layout.measure(width, height)` | A `Measurement`. It fails with a `MeasureError`, which is `:out_of_range(setting, value)` or `:too_small(shortage)`. A `Shortage` has a `path` (none for the outermost drawing), an `axis`, and the lengths that it `has` and `needs` (none if that's too large to count). |
| `measured.box("main.chart")` | That area's `PixelBox`, if there's such an area. It has an `x`, a `y`, a `width` and a `height`. |
| `measured.boxes()` | Every area's box by its path. The least deeply nested come first, then drawings are in the text's order, and areas in reading order. |
| `measured.place(text)`, `measured.place_inside("main", text)` | A placement's box, on the outermost drawing or a nested one. Both fail with a `PlacementError`, and the second with `NoDrawing` too. |

## Limits, and drawings from strangers

A short text can ask for a lot of memory. If your drawings come from people that you don't trust, set these limits:

- **Limit the repeats.** So that a slip such as `a*99999999999` can't use up your memory, repeat counts may add at most 10,000,000 bytes, measured as if they were written out. A drawing at that limit can take 600 MB to parse and draw, so pass a lower one, as in `parse(text, max_expansion: 10_000)`.
- **Limit the text's size.** The package has no limit on that, or on how deep a text nests. A text can take about 200 times its own size in memory.
- **Limit the length of a name in a change,** before you draw the result. `max_expansion` doesn't apply to a change, and `draw` writes a name out in each of its cells.

Three calls can cost more than you'd expect:

- `name_at` may look at every area. To paint a grid with thousands of them, loop over `areas` and `empty_cells` instead.
- `boxes` writes out each area's whole path, so many areas under a very long path can take far more memory than their text. `measure`, `box` and `place_inside` don't do that.
- Each change copies the layout.

## What's proved

Stet's prover has checked the following for every input. The proofs share the code's idea of which words are names, dots and sizes, and of how long a size is, so those are only tested. The claims are at the top of each call, in gridareas.stet, src/layout.stet, src/grid.stet and src/measuring.stet.

**Parsing**
- Each name's area is exactly the cells where it's written, and each row and column has the size that's written for it. No name or nested drawing is left out or made up.
- A text that breaks a rule of drawings is refused. Any other text is accepted, unless it has a count over 1 and is refused for `max_expansion`.
- If a text is refused for a name's shape, that name really isn't a rectangle. The error's line and column point to a cell that breaks it.
- A size is read from its whole word, is finite, and has no minus sign. A name can't be taken for a size or for dots.
- A comment never cuts a word short. An accepted text has no `#` inside a word, and no comment with one of the five characters that may show as a line break.

**Every layout, whether it was parsed or changed**
- Areas and empty cells cover each grid exactly once, and nothing lies outside it.
- It has only names and sizes that a drawing can hold, and each nested drawing is in an area that exists.
- An area's `-start` and `-end` lines are its edges. `line` and `line_names` agree, and know no other names.
- Drawing a layout or a grid, and parsing that text, gives an equal one, at any `max_expansion`. **This proof assumes that each size prints as one word that reads back as that size.**

**Placing**
- A placement is never outside the grid.
- Once its words are read, a placement that fits is accepted, and lands on the lines that it asks for. An axis that it leaves out covers the areas that it names, or else the whole grid.

**Measuring**
- No box that `box` gives leaves the box that holds it, and no two of one drawing overlap.
- The outermost drawing is measured in the size that you gave, and each nested one in its area's box. A drawing's first track starts at its edge, and neighboring tracks are exactly one gap apart. With a share above 0, the last track ends on the far edge.
- A fixed size of whole pixels gets exactly that many, and a floor of whole pixels gets at least that many.
- A placement has a box exactly when its grid accepts it. The box runs from its first tracks to its last.
- A measurement is refused for a setting exactly when one is out of range.
- Dividing up one axis fails exactly when its gaps, fixed sizes and floors, added up and rounded, exceed its length.

**Changing**
- Every cell of the placement gets the name, or is emptied by a dot. That drawing's other cells, and its rows, columns and sizes, stay as they were.
- Each area that remains keeps its drawing. No drawing is added, and no other drawing changes.
- A change is refused only for a path with no drawing, a placement that `place` refuses, a word that's neither a name nor dots, or a name that really wouldn't be a rectangle. That last error points to a cell that would be a gap in the name's shape.

**Crashes**
- `parse`, `place`, a change and a layout's `draw` always end, and never panic. No index or sum in the package can go wrong.
- `measure`, `box` and placing on a measurement always end too. They don't panic, provided that the standard library gives a positive float's decimal digits, which is checked on every call.

## What's only tested

Much of this is tested by comparing the package with slow, separate versions of parsing, measuring and changing, in tests/plain*.tests. They're compared on about 50,000 short texts, on every change to a 4 by 4 grid with one area, on generated layouts, and on numbers from 1e-310 to 1e308.

- **Words.** It's only tested which characters a name may have, how each unit is spelled, and that each way to write a size is accepted. Every letter in Unicode is tried.
- **Printing a size.** The prover can't follow how a float prints, so generated sizes are printed and read back, with every unit, and with floors.
- **Placements.** It's only tested that a placement's words are read as the table above says.
- **Repeats.** It's only tested that they're refused just when they go over `max_expansion`.
- **Lengths.** It's only tested that each size, such as `auto` or `2cm`, becomes the right share or length, that shares are in proportion, that a floor applies only where its share falls short, and which way an edge rounds.
- **Boxes.** It's only tested that `measure` accepts every layout that fits, that `box` gives each area the box of its own cells, and that `boxes` lists the same ones.
- **Errors.** It's only tested which of several mistakes is reported, and how each error is worded. The same goes for the details that aren't listed as proved, such as the position of a bad word, or the lengths in a measurement's error.
- **Order.** It's only tested that `areas`, `nested`, `boxes` and `line_names` are in order, with nothing listed twice, and that `draw` lines up its columns.
- **Releasing.** Scripts release the examples above and a program that makes every call. slow/release_each_call.sh releases one program for each call.
- **Speed.** The proofs say nothing about time or memory. test/large.stet runs drawings with millions of cells, and one that's nested 5,000 deep.
