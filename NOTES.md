# Notes

## Open questions
- **Which way does `from side-end span 2` run?** SPEC.md gives it no axis, and `side-end` names both a row line and a column line. Here it runs across the columns, in the rows of `side`. `rows from side-end span 2` runs down.
- **May a placement reach past the grid?** CSS would add tracks. Here it's refused, since those tracks would have no sizes. So `from side-end span 2` needs two columns after `side`.

## Rules that must always hold
1. Every name fills one solid rectangle, and its area is exactly the cells where I wrote it.
2. If my drawing is refused for its shape, a name in it really isn't a rectangle, and the error points to a cell that breaks it.
3. Areas and empty cells cover the grid exactly once.
4. If I draw a layout out as text and parse it again, I get the same areas and sizes.
5. A placement lands on the lines that I named, and never outside the grid.
6. No drawing or placement crashes or hangs my program. I get a result, or an error that says what's wrong.
