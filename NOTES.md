# Notes

## Open questions
- **Should a change be refused if it removes an area that holds a drawing?** The ticket says that the area is gone, and not what becomes of its drawing. Here that goes too, with all of the drawings inside it, even if a new name takes exactly the same cells.
- **Should a change be held to `max_expansion`?** The ticket gives no limit, so it has none, and a long name costs no more in a million cells than in one. But `draw` writes the name out in each of them, so that text can be larger than memory.

## Rules that must always hold
1. Every name fills one solid rectangle, and its area is exactly the cells where I wrote it.
2. If my drawing or my change is refused for its shape, a name in it really isn't a rectangle, and the error points to a cell that breaks it.
3. Areas and empty cells cover the grid exactly once.
4. If I draw a layout out as text and parse it again, I get the same areas and sizes, floors included.
5. A placement lands on the lines that I named, and never outside the grid.
6. No drawing, placement, measurement or change crashes or hangs my program. I get a result, or an error that says what's wrong.
7. Boxes tile their drawing. None leaves the box that holds it, no two areas of one drawing overlap, and neighboring tracks are exactly one gap apart. With a share above 0, the tracks and gaps fill that axis to the last pixel.
8. A fixed size of whole pixels gets exactly that many, and a floor of whole pixels at least that many.
9. After a change, every cell of the placement has what I asked for, and every other cell of that drawing has what it had.
10. That drawing's rows, columns and sizes stay as they were.
11. A program that imports the package can be released, whichever of its calls it makes.
12. A comment hides only the rest of its own line, and never a part of a word.

## Other rules
- Names are compared exactly. Case matters, and so does how an accented letter is encoded, or an invisible mark such as U+FE0F.
- A name can't have a joiner (U+200C, U+200D) or a middle dot (`·`, `・`).
- A heading or a placement that has a blank letter, or names `auto`, `min-content` or `max-content`, is refused as an area or a line that doesn't exist.
- A name may end in `-start` or `-end`. After `from` or `to` a word is always a line, and anywhere else it's an area, so the two can't be confused.
- A nested drawing has its own tracks, and doesn't share its parent's. A placement can name only the areas of the grid that it's resolved on.
- Nested drawings may come in any order, and an area holds at most one.
- Only one error in a text is reported, and it's on the first line that's wrong. On that line, column sizes that are out of place come first, then the leftmost bad word, then the line's length, then the leftmost cell that breaks a rectangle, and last its comment. A count on a row's size is charged to `max_expansion` after that row's words are read.
- A line isn't blamed for disagreeing with a part that can't be read. So column sizes aren't compared with a row that has a bad word, a heading isn't looked up in a drawing that's refused, and a drawing with a bad line isn't said to have no rows. But column sizes with a line above and a line below are out of place even if the one below can't be read, as with the mistyped heading `main :`.
- A comment with a character that may show as a line break is a `:break_in_comment`. That refuses the drawing that the comment is in, which runs from its heading's line down to the next heading. A line with only such a comment still isn't a row, so it doesn't put column sizes out of place, or stop a rectangle.
- A name's rectangle is taken from its first cell in reading order, so if that cell is the mistake, the error points to a later one, and gives both. If a line further down can't be read, the rectangle stops above it.
- A size's number is kept as the nearest 64-bit float, so `1.50fr` is drawn as `1.5fr`.
- `draw` leaves an edge bare if all of its sizes are `auto`, and doesn't widen a column for a word that's over 40 characters wide.
- A word that begins `minmax(` and isn't a floor is a bad size even in the middle of a row, where `3d` is a bad name.
- `min-content` and `max-content` are a `:bad_size` anywhere in a line, and a line that has one is never said to be column sizes that are out of place. With a bad count, as in `min-content*0`, it's the count that's reported.
- `minmax(1px,1fr)*0` is a bad count, as `1fr*0` is, and not a bad size. A line's first word that ends in `:` is a heading, even if it begins `minmax(`.
- When the gaps alone don't fit, a `%` is 0, and never negative, so the error says that the drawing needs its gaps and its other sizes.
- A number is measured as the decimal that `draw` writes for it, so `2.54cm` is exactly an inch, and `0.1px*5` ends on exactly half a pixel.
- Of several settings that are out of range, the first is reported: width, height, column gap, row gap, font size, pixels per inch. They're checked before any drawing.
- The length that a drawing needs is too large to count if it's over 2^63 - 1 pixels.
- Fixed sizes and floors that are less than half a pixel too long still fit. The shares then get just their floors.
- A placement inside a path with no drawing is refused for its path, whatever its words. The empty path has no drawing.
- A change is refused if it would leave any name in a shape that isn't one rectangle. Of several such names, the error is for the area that came first in reading order before the change. It gives the smallest rectangle around that name's cells, and the first cell in it that wouldn't have the name.
- A change's name is one that a drawing could have, with no count and no spaces around it. Several dots empty the cells, as one does.
- A change with several mistakes is refused for its path, then for its placement, then for its name, and then for a shape.
- The drawings that remain after a change keep their order.
