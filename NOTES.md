# Notes

## Open questions
- **Which way does `from side-end span 2` run?** SPEC.md gives it no axis, and `side-end` names both a row line and a column line. Here it runs across the columns, in the rows of `side`. `rows from side-end span 2` runs down.
- **May a placement reach past the grid?** CSS would add tracks. Here it's refused, since those tracks would have no sizes. So `from side-end span 2` needs two columns after `side`.
- **Which of several errors is first?** SPEC.md doesn't say. Here it's the one on the first line that's wrong, as the other rules below spell out.
- **Should names that look alike be one name?** Here they're compared exactly. So `é` in its two encodings, or `a` with and without an invisible mark such as U+FE0F, makes two areas with no error. The alternative is to normalize names, or to refuse such a pair.
- **Should a name allow joiners and middle dots?** Here U+200C, U+200D, `·` and `・` are refused, which rules out some ordinary Persian, Sinhala, Catalan and Japanese words. Allowing the joiners would add more names that look alike.

## Rules that must always hold
1. Every name fills one solid rectangle, and its area is exactly the cells where I wrote it.
2. If my drawing is refused for its shape, a name in it really isn't a rectangle, and the error points to a cell that breaks it.
3. Areas and empty cells cover the grid exactly once.
4. If I draw a layout out as text and parse it again, I get the same areas and sizes.
5. A placement lands on the lines that I named, and never outside the grid.
6. No drawing or placement crashes or hangs my program. I get a result, or an error that says what's wrong.

## Other rules
- Names are compared exactly. Case matters, and so does how an accented letter is encoded.
- A name may end in `-start` or `-end`. After `from` or `to` a word is always a line, and anywhere else it's an area, so the two can't be confused.
- A nested drawing has its own tracks, and doesn't share its parent's. A placement can name only the areas of the grid that it's resolved on.
- Nested drawings may come in any order, and an area holds at most one.
- Only one error in a text is reported, and it's on the first line that's wrong. On that line, column sizes that are out of place come first, then the leftmost bad word, then the line's length, and then the leftmost cell that breaks a rectangle. A count on a row's size is charged to `max_expansion` after that row's words are read.
- A line isn't blamed for disagreeing with a part that can't be read. So column sizes aren't compared with a row that has a bad word, a heading isn't looked up in a drawing that's refused, and a drawing with a bad line isn't said to have no rows. But column sizes with a line above and a line below are out of place even if the one below can't be read, as with the mistyped heading `main :`.
- Only LF and CR end a line. A form feed or a Unicode line separator is refused, except in a comment, where it's part of the comment.
- A name's rectangle is taken from its first cell in reading order, so if that cell is the mistake, the error points to a later one, and gives both. If a line further down can't be read, the rectangle stops above it.
- A size's number is kept as the nearest 64-bit float, so `1.50fr` is drawn as `1.5fr`.
- `draw` leaves an edge bare if all of its sizes are `auto`, and doesn't widen a column for a word that's over 40 characters wide.
