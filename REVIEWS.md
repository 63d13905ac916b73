# Reviews

## 2027-01-09, second review, at 68b7cb3

**One bug: a program that imports the package can't be released.** I found no wrong area, box or change.

### Bugs
1. **`stet release` fails in a program that calls `parse`.**
   - Input: run `stet new app tool`, and in it `stet add PATH/TO/THIS/FOLDER local/gridareas`, as README.md says. Delete the starter's src/rules.stet and src/main.tests, write this as src/main.stet, and run `stet check --fix` and `stet release`.
     ```stet
     import local/gridareas

     fn main() { Console.print("{gridareas.parse("a b").grid.areas.size}") }
     ```
   - Right answer: it's released, and prints 2. SPEC.md asks for "a package that other programs import", and this program has no claim or `must` line of its own. The same project is released if it doesn't use the package.
   - What happened: no release is built, and `stet prove` fails in the same way.
     ```
     release: FAILED: 2 claims aren't proved (deps/local.gridareas/src/proofs/shapes.stet:26, deps/local.gridareas/src/proofs/words.stet:5).
     ```
     README.md's first example fails like that too, and so does a caller that's released with `--lib js`. A larger caller, which also draws and changes layouts, gets two more: src/proofs/grid.stet:18, and src/layout.stet:26 by way of src/proofs/layout.stet:123. So check a fix with a caller that makes every call.
   - It shows only from another project. Here, `stet prove --thorough` passes, and so does a release of the package or of its demo. In the caller, `stet run`, `stet build` and `stet prove deps` pass. The package as it was at e45574a fails too, so the latest ticket didn't bring it in.

### What I tried
All of it went through separate programs that added the package, and looked where the review below didn't.
- Running, building, proving and releasing a caller. Built for JavaScript and for WebAssembly, it gave the same boxes and shortages as the native build on 3,000 generated layouts, and on one that's 1,500 deep.
- Every character outside ASCII, at a name's start and inside one. Each name that was accepted read back. Those in Unicode 14 were compared with Python's categories, and only the marks in 4 below differed.
- 67,000 sizes, with every power of two and its neighbors, and decimals halfway between two floats. Each was kept as Python's float, or refused if it was too large, and read back.
- 60,000 good nested drawings with one typo each, and mixed line endings, tabs and comments. A bad cell, size or count was always reported on its own line. A mistyped heading is often reported on another line, as column sizes that are out of place, or as a deeper heading that has no area.
- Ties in the order of `boxes` and of shortages, with up to 210,000 shuffled drawings, and about 70 odd drawings, placements and measurements by hand.
- About 30 large inputs, such as a million combining marks, a number with four million digits, a million repeated headings, and columns padded to 40 characters. Each took under 0.5 s and 520 MB. Filling a 100 by 100 grid by 10,000 changes took 2 s.

### For the owner to decide
The first three follow from README.md or NOTES.md, but could hurt a user.
1. **A size that's mistyped, or that only CSS has, can become an area.** `60 px head` above `40 px foot` gains a column, with an area named `px`. `min-content max-content` above `a b` gains a row. Neither gives an error.
2. **An area's name can be invisible.** U+3164, which people paste as a blank, is a letter. Between `a` and `b`, with a space on each side, it makes a third column, and `draw` shows it as a gap.
3. **Rounded percentages fit only on small screens.** `16.67%*6` is measured at a width of 2,499, and at 2,500 the whole layout is refused, since it needs 2,501.
4. **Some combining marks are refused.** README.md allows them in a name, but the 13 enclosing ones, such as U+20DD and the keycap U+20E3, give a bad name. That's a fair rule, with a clear error, but NOTES.md doesn't list it among its exceptions.

## 2027-01-09, at 5af2a49

**No bug found.**

### What I tried
All of it went through a separate program that added the package with `stet add`.
- README.md's two examples, which print what their comments say.
- 6,000 generated layouts, nested up to three deep, with names such as `row`, `to` and `a-end`. Each had eight changes in a row, placed by every form. Areas, their order, empty cells, nested drawings, refusals, the round trip and boxes all matched a model in Python that uses tables of cells and exact fractions. With shares such as `1e25fr` beside `1fr`, some edges were a pixel off, but only in layouts with an edge within a thousandth of a half pixel, which README.md allows.
- About 120 odd drawings, placements and changes by hand: line endings, invisible characters, forms of numbers, huge counts, headings out of order or given twice, and a layout with no areas left.
- 16 drawings at or near the default `max_expansion`, shaped to use the most memory. Each was parsed and drawn in under 0.5 s and 600 MB. A 4 MB text of one-cell rows took about 185 times its size, and 2,000 changes in a row on a 200 by 200 grid took 0.1 s.

### For the owner to decide
Each of these follows from README.md or NOTES.md, but could hurt a user, and gives no error.
1. **A change can drop nested drawings.** On README.md's `page`, `with_name("x", "main")` looks like a rename, but `chart` and `legend` are gone. They also go if a panel is dragged over all of `main`. This is an open question in NOTES.md.
2. **A change gets around `max_expansion`.** `auto*60 .*60` parses at `max_expansion: 10_000`. After a 100 KB name is written at `from 1 to -1`, `draw` returns 360 MB. This is an open question too.
3. **So does `boxes`.** A 99 KB text with no counts, which has 10,000 areas inside one with a 20,000-letter name, gives 200 MB of paths. That grows with the square of the text's size.
4. **A cell that's meant as a name can vanish.** `2024 q1 q2` above `2025 q3 q4` has two columns, since each year is read as a row's size in pixels. `go c# rust` has just `go` and `c`, since `#` begins a comment even inside a word.
5. **A comment can hide a row.** In `a b # top`, U+2028, `c d`, an editor may show two rows, and the layout has one. Outside a comment, that character is refused.
6. **Names that look alike are different areas.** `café café`, with `é` as one character and then as two, gives two areas and not one that spans both cells.

### What's called proved
In a scratch copy, `stet prove` still passed with each of these slips. The committed code has none of them, and README.md now says that these parts are only tested.
- `measure` refuses every drawing that's 1,000 pixels wide as too small. The rule for when an axis is too small is proved of one axis, and no claim carries it up to `measure`.
- `box` gives every outermost area a width of 0. No claim ties its answer to the area's tracks.
- `auto` has a share of 0, so it fills nothing. The claims use the code's own reading of a size's share and floor.
