# gridareas

A Stet package that parses a layout drawn as rows of names into rectangular areas and named grid lines. It gives you row and column numbers and track sizes, measures them into boxes of pixels, lets you add and resize areas, and leaves painting to you.

Add it to a project with `stet add PATH/TO/THIS/FOLDER local/gridareas`.

```stet
import local/gridareas

const page = """
        200px  1fr*2
  60px  head*3
  1fr   side   main main
  40px  .      foot foot

  main:
    chart legend
  """

fn main() {
  layout = gridareas.parse(page)
  for name, rect in layout.grid.areas { Console.print("{name}: {rect}") }  // head: row 1, columns 1-3

  dialog = layout.grid.place("from side-end span 2")
  Console.print("{dialog.rows.start} {dialog.columns.start} {dialog.columns.count()}")  // 2 2 2

  if layout.inside("main") is some(inner) {
    Console.print("{inner.place("legend")}")  // row 1, column 2
  }

  measured = layout.measure(1000, 600, column_gap: 10, row_gap: 20)
  for path, box in measured.boxes() { Console.print("{path}: {box}") }  // head: (0, 0, 1000, 60)

  if measured.box("main.chart") is some(chart) {
    Console.print("{chart.x} {chart.y} {chart.width} {chart.height}")  // 210 80 390 460
  }

  Console.print("{measured.place("row 3")}")  // (0, 560, 1000, 40)
  Console.print("{measured.place_inside("main", "column -1")}")  // (610, 80, 390, 460)
}
```

demo/main.stet is a longer program.

## Drawings

Each line is a row, and spaces or tabs separate its cells. A line ends at LF, CR LF or CR. Blank lines and indentation don't matter. A `#` begins a comment at the start of a line, or after a space or a tab. Anywhere else it's part of its word, so `panel#1` and `a b#note` are refused. U+000B, U+000C, U+0085, U+2028 and U+2029 may show as line breaks, but don't end a line, and are refused even in a comment.

| Write | For |
|-|-|
| `head`, `front-end`, `图表` | A cell of that area. A name has letters, combining marks, digits, `_` and `-`, and begins with a letter or `_`. It can't have an enclosing mark, such as U+20DD, a joiner (U+200C, U+200D), a middle dot (`·`, `・`), or the blank letters U+115F, U+1160, U+3164 and U+FFA0. `auto`, `min-content` and `max-content` can't be names. |
| `.` or `....` | One empty cell |
| `200px 1fr` on a line of their own | The columns' sizes, one for each, above or below the rows |
| `60px head head` or `head head 60px` | A row's size. Any size that's left out is `auto`. A bare number at either end of a row is its size, so `60 px head` has an area named `px`. |
| `head*3`, `.*2`, `1fr*4` | That cell or column size, so many times |
| `1fr*3 side main` | That row, three times |
| `main:` on a line of its own | The drawing inside `main`, which runs to the next heading. It has its own names, sizes and lines. `main.chart:` goes a level deeper. |

A size is `auto`, or a number from 0 up, alone or with one of `fr % px pt mm cm in em rem ch vw vh`. It may also be a share with a floor, as in `minmax(150px,1fr)`, which is one word with a fixed size first and an `fr` second. CSS's `min-content` and `max-content` aren't supported, and are refused.

Every name has to fill one solid rectangle. If one doesn't, as in `head head` above `head main`, the error points to a cell that breaks it:

    line 2, column 6: 'head' isn't one rectangle: it spans rows 1-2, columns 1-2, but is missing from row 2, column 2

If a text has several mistakes, the error is for the first line that's wrong. NOTES.md has the details.

## Placements

Rows, columns and lines count from 1, so column 1 lies between lines 1 and 2. A negative number counts back from the end. The area `side` names its top and left lines `side-start`, and its bottom and right lines `side-end`.

| Write | For |
|-|-|
| `main` | That area |
| `row 2`, `column -1` | One row or column |
| `from side-end to -1` | The tracks between two lines, each given by name or number |
| `from side-end span 2` | Two tracks after a line. Without `span`, it's one. |
| `to main-end span 2`, `span 2 to main-end` | Two tracks before a line. Without `span`, it's one. |
| `rows from head-end span 2` | Any of those, for rows. Without `row` or `rows`, it's for columns. |
| `rows side, columns from 2 to -1` | Both axes |

If you give only one axis, the other covers the areas that you named, or the whole grid if you named none. A placement can name only the areas of the grid that it's resolved on, and may overlap them. It's refused if it reaches outside the grid, or doesn't end after it starts.

## Measuring

`layout.measure(width, height)` also takes a `column_gap` and a `row_gap` (0 by default), a `font_size` (16) and `pixels_per_inch` (96). Each is a whole number from 0 to 1,000,000. A box is in whole pixels from the outermost drawing's top left, and includes the gaps between the tracks that it spans.

| Size | Its length |
|-|-|
| `200`, `200px` | That many pixels |
| `1in`, `72pt`, `2.54cm`, `25.4mm` | An inch |
| `1em`, `1rem`, `2ch` | The font size |
| `1vw`, `1vh` | A hundredth of the width or height that you gave, at any depth |
| `1%` | A hundredth of what the gaps leave of that drawing's own length |
| `2fr`, `auto` | A share of what the gaps and fixed sizes leave, even if the shares total under 1. `auto` is `1fr`. |
| `minmax(150px,1fr)` | A share, or its floor if the share falls short. The others then share the rest again, until none falls short. |

One gap lies between neighboring tracks, even those of length 0, and none around the outside. If no share is above 0, the spare room stays at the right or bottom. Each track's edges are worked out to within a thousandth of a pixel, and then rounded to the nearest, halves up. A nested drawing is measured in its area's rounded box, with the same gaps.

If a drawing's gaps, fixed sizes and floors, added up and rounded, exceed its length, the whole measurement is refused:

    the columns of 'main' need 310px, and have 290px

Of several, the error is for the least deeply nested, then the first in the text, and columns before rows.

Percentages that total over 100 are refused once the drawing is long enough: `16.67%*6` is measured at a width of 2,499, and refused at 2,500. Write equal parts with `fr`, as in `1fr*6`.

## Changing

`layout.with_name(name, placement)` returns a new layout in which the placement's cells have that name, and `with_name_inside(path, name, placement)` does that on a nested drawing. The layout that you started with stays as it was. With `page` from above:

```stet
layout = gridareas.parse(page)
changed = layout
  .with_name("logo", "row 3, column 1")  // A new area fills the empty cell.
  .with_name("side", "from side-end")  // side takes a column from main.
  .with_name(".", "foot")  // foot is gone, and its cells are empty.
  .with_name_inside("main", "chart", "legend")  // chart takes all of legend.

Console.print("{changed.grid.areas["side"]}")  // row 2, columns 1-2
```

The placement is resolved on the drawing as it was before the change. A name that the drawing already has keeps its other cells, and rows, columns and sizes never change. An area that remains keeps the drawing inside it. **One that gives up all of its cells is gone, with its line names and every drawing inside it,** even if a new name takes exactly the same cells. The drawings that remain keep their order.

A change is refused for a path with no drawing, a bad placement, a name that a drawing couldn't have, or if any name would no longer fill one rectangle, as with `logo` at `row 1, column 2`:

    'head' wouldn't be one rectangle: it would span row 1, columns 1-3, but not have row 1, column 2

## Calls

| Call | What it gives |
|-|-|
| `parse(text)` | A `Layout`. It fails with a `ParseError`, which has a `line` and `column` in the text, and a `problem` to match on. |
| `layout.grid` | The outermost `Grid` |
| `layout.inside("main.chart")`, `layout.nested` | The grid inside one area, if it has one, or all of them by path |
| `layout.draw()`, `grid.draw()` | Text that parses to an equal value. Comments are gone, and repeats are written out. |
| `grid.areas` | Each name's `Rect`, in reading order. Its `rows` and `columns` are each a `Span`, with the lines `start` and `end`, and `last()` and `count()`. |
| `grid.empty_cells`, `grid.name_at(cell)` | Each `Cell` that has no name, or one cell's name |
| `grid.row_sizes`, `grid.column_sizes`, `grid.count(:row)` | Each track's size, such as `:auto`, `:amount(1.5, :fr)` or `:minmax(150.0, :px, 1.0)`, or how many there are |
| `grid.line(:column, "side-end")`, `grid.line_names(:row)` | A named line's number, or every line's names |
| `grid.place(text)` | A `Rect`. It fails with a `PlacementError`. |
| `layout.with_name(name, text)`, `layout.with_name_inside("main", name, text)` | A new `Layout`. Both fail with a `PlacementError` or a `ChangeError`, and the second with `NoDrawing` too. A `ChangeError` is `:bad_name(word)` or `:not_a_rectangle(hole)`. A `Hole` has the `name`, the `outline` around its cells, and a `cell` in that which it would lack. |
| `layout.measure(width, height)` | A `Measurement`. It fails with a `MeasureError`, which is `:out_of_range(setting, value)` or `:too_small(shortage)`. A `Shortage` has a `path` (none for the outermost drawing), an `axis`, and the lengths that it `has` and `needs` (none if that's too large to count). |
| `measured.box("main.chart")` | That area's `PixelBox`, if there's such an area. It has an `x`, a `y`, a `width` and a `height`. |
| `measured.boxes()` | Every area's box by its path. The least deeply nested come first, then drawings are in the text's order, and areas in reading order. |
| `measured.place(text)`, `measured.place_inside("main", text)` | A placement's box, on the outermost drawing or a nested one. Both fail with a `PlacementError`, and the second with `NoDrawing` too. |

So that a slip such as `a*99999999999` can't use up your memory, repeat counts may add at most 10,000,000 bytes, measured as if they were written out. A drawing at that limit can take 600 MB to parse and draw, so for strangers' drawings pass a lower one, as in `parse(text, max_expansion: 10_000)`. There's no limit on the text itself, or on how deep it nests. A text can take about 200 times its own size in memory, so limit that too.

`name_at` may look at every area, so to paint a grid with thousands of them, loop over `areas` and `empty_cells` instead. `boxes` writes out each area's whole path, so many areas under a very long one can take far more memory than their text. `measure`, `box` and `place_inside` don't.

Each change copies the layout. `max_expansion` doesn't apply to it, and `draw` writes a name out in each of its cells, so limit the length of strangers' names before you draw the result.

## What's proved

The claims on `parse` are in gridareas.stet, and src/meaning.stet defines their terms. Those on `measure` are in src/layout.stet, src/measuring.stet and src/tracks.stet. Those on a change are in src/layout.stet, and src/changing.stet defines their terms.

**Parsing**
- If a text is accepted, each name's area is exactly the cells where it's written, with repeats written out, and no name is left out. Each row and column has the size that's written for it. That goes for every nested drawing too, and there are no grids but those.
- If a text is refused for a name's shape, that name really fills no rectangle. The error gives a rectangle that begins at the name's first cell, and a cell that breaks it: one inside that lacks the name, or one outside that has it. The error's line and column are those of that cell's word, counting characters.
- The search for such a cell finds the first in reading order. That `parse` reports it ahead of mistakes further down is only tested.
- A comment begins only at a word that begins with `#`, so it never cuts a word short. No comment in a text that's accepted has U+000B, U+000C, U+0085, U+2028 or U+2029.
- A text that breaks a rule of drawings is refused, and any other is accepted, unless it's refused for `max_expansion`. Only a text with a count over 1 can get that error.

**Every layout**
- Areas and empty cells cover each cell of a grid exactly once, and nothing lies outside.
- It has only names and sizes that a drawing can hold, and each nested path names an area of its parent.
- `line` gives each area's edges under its `-start` and `-end` names, and knows no other names. `line_names` lists just those names, each on the line that `line` gives.

**Drawing**
- Drawing a layout or a grid, and parsing the text, gives an equal one, at any `max_expansion`. **This assumes that each size prints as one word that reads back as that size,** which is only tested, since the prover can't follow how a float prints.

**Placing**
- Every placement that's accepted is inside the grid.
- A placement that fits is accepted, and lands on the lines that it asks for. An axis that it leaves out is the shortest span that holds the areas that it names, or the whole grid if it names none. Reading the placement's words is only tested.

**Measuring**
- No box that `box` gives leaves the box that holds it, and no two of one drawing overlap. That `box` gives each area the box of its own cells, and that `boxes` lists the same ones, is only tested.
- Every drawing is measured: the outermost in the width and height that you gave, and a nested one in its area's box. Its first track starts at its edge, and neighboring tracks are exactly one gap apart.
- With a share above 0, the last track ends on the far edge. A fixed size of whole pixels gets exactly that many, and a floor of whole pixels at least that many. Turning a size such as `auto` or `2cm` into a share or a length is only tested.
- A placement has a box exactly when its grid accepts it. The box runs from its first tracks to its last, inside that drawing's box.
- A measurement is refused for a setting exactly when one is out of range.
- Dividing one axis fails exactly when its gaps, fixed sizes and floors, added up and rounded, exceed its length. That `measure` accepts every layout whose axes all fit is only tested, and so is what its errors report.

**Changing**
- After a change, every cell of the placement has the name, or is empty for a dot, and every other cell of that drawing has what it had. Its rows, columns and sizes are as they were. All that's proved of every layout holds of the result.
- Each area that remains keeps its drawing, no drawing is added, and no other drawing changes.
- A change is refused if its path has no drawing, or else if `place` refuses its placement. Otherwise it's refused only for a word that's neither a name nor dots, or for a name that really would fill no rectangle. That last error points to a cell that would be a gap in the name's shape.

**Crashes**
- `parse`, `place`, a change and a layout's `draw` always end, and never panic. No index or sum in the package can go wrong. The proofs say nothing about time or memory.
- `measure`, `box` and placing on a measurement always end too. They never panic, provided that the standard library gives a positive float's decimal digits, which is checked on every call.

## What's only tested

The proofs share the code's idea of which words are names, dots and sizes. They show that a name can't be taken for anything else, and that a size is its whole word's number and unit, or two of those for a `minmax`, is finite and has no minus sign.

- Which characters a name may have (every letter in Unicode is tried), how each unit is spelled, and that each way to write a size is accepted. That a size reads back is tried on generated floats, with every unit, and with floors.
- Which error is reported when a text has several, and the position and wording of each error that isn't about a shape. tests/plain.tests is a slow, separate parser, and `parse` is compared with it on about 50,000 short texts and on generated ones.
- That repeats are refused just when they go over `max_expansion`. It's tried on generated drawings, against their size when they're written out.
- Reading the words of a placement, and which error a refused one gets. Each form with `from` or `to` is tried on generated grids, and every run of up to five words from a small vocabulary is compared with the table above.
- The order of `areas`, `nested` and `boxes`, that `line_names` lists each name once and in its order, and how `draw` lines up its columns.
- That a layout that fits is measured, and that each area gets its own box. How long each unit is, that shares are in proportion, that a floor applies only where its share falls short, which way an edge rounds, and which of several drawings is reported as too small. tests/plain_measuring.tests is a slow, separate version in exact fractions, and `measure` is compared with it on generated layouts, and on numbers from 1e-310 to 1e308.
- That areas are in reading order after a change, that the drawings keep their order, and which name, outline and cell a refused one reports. tests/plain_changing.tests writes into a table of cells, and changes are compared with it for every area and placement on a 4 by 4 grid, and in runs on generated layouts.
- That a program which imports the package can be released. The scripts in test/ release README.md's first example and a program that makes every call, and slow/release_each_call.sh releases one for each call.
- Speed, on drawings with millions of cells that are accepted, refused, measured or changed, and on one that's 5,000 deep (test/large.stet).
