# Reviews

## 2027-01-09, at 5af2a49

**No bug found.**

### What I tried
All of it went through a separate program that added the package with `stet add`.
- README.md's two examples, which print what their comments say.
- 6,000 generated layouts, nested up to three deep, with names such as `row`, `to` and `a-end`. Each had eight changes in a row, placed by every form. Areas, their order, empty cells, nested drawings, refusals, the round trip and boxes all matched a model in Python that uses tables of cells and exact fractions. With shares such as `1e25fr` beside `1fr`, some edges were a pixel off, but only in layouts with an edge within a thousandth of a half pixel, which README.md allows.
- About 120 odd drawings, placements and changes by hand: line endings, invisible characters, forms of numbers, huge counts, headings out of order or given twice, and a layout with no areas left.
- 16 drawings at or near the default `max_expansion`, shaped to use the most memory. Each was parsed and drawn in under 0.5 s and 600 MB. A 4 MB text of one-cell rows took about 185 times its size, and 2,000 changes in a row on a 200 by 200 grid took 0.1 s.

### For the owner to decide
Each of these follows from README.md or NOTES.md, but could hurt a user, and gives no error.
1. **A change can drop nested drawings.** On README.md's `page`, `with_name("x", "main")` looks like a rename, but `chart` and `legend` are gone. They also go if a panel is dragged over all of `main`. This is an open question in NOTES.md.
2. **A change gets around `max_expansion`.** `auto*60 .*60` parses at `max_expansion: 10_000`. After a 100 KB name is written at `from 1 to -1`, `draw` returns 360 MB. This is an open question too.
3. **So does `boxes`.** A 99 KB text with no counts, which has 10,000 areas inside one with a 20,000-letter name, gives 200 MB of paths. That grows with the square of the text's size.
4. **A cell that's meant as a name can vanish.** `2024 q1 q2` above `2025 q3 q4` has two columns, since each year is read as a row's size in pixels. `go c# rust` has just `go` and `c`, since `#` begins a comment even inside a word.
5. **A comment can hide a row.** In `a b # top`, U+2028, `c d`, an editor may show two rows, and the layout has one. Outside a comment, that character is refused.
6. **Names that look alike are different areas.** `café café`, with `é` as one character and then as two, gives two areas and not one that spans both cells.

### What's called proved
In a scratch copy, `stet prove` still passed with each of these slips. The committed code has none of them, and README.md now says that these parts are only tested.
- `measure` refuses every drawing that's 1,000 pixels wide as too small. The rule for when an axis is too small is proved of one axis, and no claim carries it up to `measure`.
- `box` gives every outermost area a width of 0. No claim ties its answer to the area's tracks.
- `auto` has a share of 0, so it fills nothing. The claims use the code's own reading of a size's share and floor.
