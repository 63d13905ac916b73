# Notes

## Rules that must always hold
1. Every name fills one solid rectangle, and its area is exactly the cells where I wrote it.
2. If my drawing or my change is refused for its shape, a name in it really isn't a rectangle, and the error points to a cell that breaks it.
3. Areas and empty cells cover the grid exactly once.
4. If I draw a layout out as text and parse it again, I get the same areas and sizes, floors included.
5. A placement lands on the lines that I named, and never outside the grid.
6. No drawing, placement, measurement or change crashes or hangs my program. I get a result, or an error that says what's wrong.
7. Boxes tile their drawing. None leaves the box that holds it, no two areas of one drawing overlap, and neighboring tracks are exactly one gap apart. With a share above 0, the tracks and gaps fill that axis to the last pixel.
8. A fixed size of whole pixels gets exactly that many, and a floor of whole pixels at least that many.
9. After a change, every cell of the placement has what I asked for. That drawing's other cells, and its rows, columns and sizes, stay as they were.
10. A program that imports the package can be released, whichever of its calls it makes.
11. A comment hides only the rest of its own line, and never a part of a word.

## Other rules

### Drawings
- Names are compared exactly. Case matters, and so does how an accented letter is encoded, or an invisible mark such as U+FE0F.
- A name may end in `-start` or `-end`. After `from` or `to` a word is always a line, and anywhere else it's an area, so the two can't be confused.
- A line whose first word ends in `:` is a heading, even if it's a bad one. Nested drawings may come in any order, and an area holds at most one.
- A size's number is kept as the nearest 64-bit float, so `1.50fr` is drawn as `1.5fr`. It's measured as the decimal that `draw` writes for it, so `2.54cm` is exactly an inch, and `0.1px*5` ends on exactly half a pixel.
- `draw` leaves an edge bare if all of its sizes are `auto`, and doesn't widen a column for a word that's over 40 characters wide.

### Measuring and changing
- Fixed sizes and floors that are less than half a pixel too long still fit. The shares then get just their floors.
- When the gaps alone don't fit, a `%` is 0, and never negative, so the error says that the drawing needs its gaps and its other sizes. That length is too large to count if it's over 2^63 - 1 pixels.
- A change's name has no count, and no spaces around it. Several dots empty the cells, as one does.
- The empty path has no drawing, so it doesn't stand for the outermost one.

### Errors
- Of several mistakes, only the first is reported, in this order:
  - In a text, it's the first line that's wrong. On that line, column sizes that are out of place come first, then the leftmost bad word, then the line's length, then the leftmost cell that breaks a rectangle, and last its comment. A count on a row's size is charged to `max_expansion` after that row's words are read.
  - In a measurement, it's the width, the height, the column gap, the row gap, the font size, the pixels per inch, and then the drawings.
  - In a change or a placement, it's the path, the placement, the name, and then the shapes. Of several shapes, it's the area that came first in reading order before the change.
- A line isn't blamed for disagreeing with a part that can't be read. So column sizes aren't compared with a row that has a bad word, a heading isn't looked up in a drawing that's refused, and a drawing with a bad line or a bad comment isn't said to have no rows. But column sizes with a line above and a line below are out of place even if the one below can't be read, as with the mistyped heading `main :`.
- A comment with a character that may show as a line break is a `:break_in_comment`. It refuses the drawing that it's in, which runs from its heading's line down to the next heading. A line with only a comment is never a row.
- A word that begins `minmax(` and isn't a floor is a `:bad_size` anywhere in a line, even where `3d` would be a bad name. Any other word with a bad count, such as `min-content*0`, is refused for its count.
- `min-content` and `max-content` are a `:bad_size` anywhere in a line too, and a line that has one is never said to be column sizes that are out of place.
- In a text, a name's rectangle is taken from its first cell in reading order, so if that cell is the mistake, the error points to a later one, and gives both. If a line further down can't be read, the rectangle stops above it. In a change, the error gives the smallest rectangle around the name's cells, and the first cell in it that wouldn't have the name.
