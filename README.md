# Boiler Cladding Patterns

Draw a boiler's barrels, cones, dome and pipes in side view, in your terminal, and see each piece unrolled into a flat sheet metal pattern as you move things. It works out the curved edges and the holes, adds an overlap at each seam, numbers the marks that meet, and flags any piece that's too large for your sheet, or that a hole cuts right through.

    stet build
    tmp/main engine.json

The design is saved in that file as you go, and a new one starts as a small sample boiler. Sizes are in millimeters. It needs a UTF-8 terminal of 80 by 24, and draws more finely in a larger one.

| Key | Action |
|-|-|
| Tab, Shift-Tab | Select a piece |
| ↑ ↓ | Pick a measurement: the piece's own, or the overlap, tolerance or sheet size |
| ← → | Change it by the step, which `s` makes 10, 1, 0.1 or 100 |
| digits, Enter | Type it |
| `b` `c` `d` `p` | Add a barrel, cone, dome or pipe |
| `x`, `u`, `r` | Remove the piece, undo, redo |
| `z` | Look closely at the pattern and its numbered marks |
| `t` | Show the piece's tables of measurements |
| `j` | Show how well the joints agree, and all that's flagged |
| `e` | Export |
| `?`, `q` | Help, quit |

To try it, press ↓ twice, type `0` and press Enter. That moves the barrel's seam to the top, and the dome's hole splits between the two edges of the pattern. Then `e` writes full-size templates to patterns/engine.svg, and the tables to patterns/engine.txt. `--out FOLDER` chooses another folder. Two designs with one file name, such as a/engine.json and b/engine.json, share an export, so use `--out` to keep them apart.

## Marking out
Each piece is cut from a rectangle, its *blank*. The tables give every mark's distance across and down from the blank's top left corner, on the face that will be outside. Roll each piece until its seam edge meets the scribed seam line, and put like numbers together. Give diameters to the middle of the jacket's metal, over any lagging.

## What's proved, and what's tested
Proved:
- **Edges.** Nothing is exported unless each section meets the next, each piece meets itself at its seam, and each upright meets its hole, on lines of the exported pieces whose lengths, in straight steps from mark to mark, agree within the tolerance. That holds because every joint is measured on the finished pieces at each change, and a difference is a fault. The measuring itself is only tested, as is that a sound design passes.
- **Numbers.** Each ring, each upright's foot and each upright's top is given numbers that nothing else is given. Both edges of a ring have all of its numbers, and so do a foot and its hole. Which numbers a seam repeats, and that moving the lines onto their blanks keeps them, is only tested.
- **Rings.** Each mark between two sections is given a place on both sheets, at the same angle on the boiler, wherever their seams are. Turning that place into a point is only tested.
- **Holes.** For any angle on the boiler, exactly the layers of metal that lie there are found, on either side of a seam and in the overlap. Both marks of each span of a hole are kept for every layer that's found under it. Finding the span's section and angle, and drawing it, are only tested.
- **Faults.** An upright that runs past an end, or shares any space with another, is a fault, and every fault is flagged. Finding an overhang, an upright that's too short or an overlap that's too wide is only tested.
- **The sheet.** Every line of a pattern lies within its blank, and a piece that isn't flagged lies within the sheet, one way round or the other. If nothing is at fault, every blank fits and no section is cut through, nothing is flagged.
- **Cut sections.** A section is flagged as cut through whenever one upright reaches both its front and its rear, or just touches them. That the flag names that upright, and is shown, is only tested.
- **Exporting.** An export writes nothing while there's a fault, or while a piece is too large or cut through unless you've just pressed `y`, and refuses a design for no other reason. It checks each file before it replaces it, and stops if one that's there can't be read. One that succeeds has written the drawing and the tables of the jacket that it was given. The editor's jacket is always what unrolling its design gives. The question that you answer, the files' names, the text in them, and telling an old export from a file of yours are only tested.
- **Templates.** The places that are chosen for the blanks are on the page, and clear of each other. That the drawing puts them there is only tested.
- **Saving.** The text that's saved opens as the same design, and a save asks to replace the file only if that still holds what the program read or wrote. Once one save has written the file, a later one succeeds only if it has just written the design or seen it in the file. When the design is saved, and what happens on the disk, are only tested.

Only tested:
- The geometry. A separate model rolls generated designs back up by triangulation (src/rolling.tests). It follows every point of every line, overlaps included, and finds each number at one place on the boiler. Its boilers are near a real engine's size. At other sizes, the tests check that marks match, that edges agree and that unrolling stretches nothing.
- That straight lines between the tables' points stay within the tolerance of the curve. Feet and their overlaps are compared with the true curve (src/strays.tests), and other lines with the curve as it's drawn.
- That a section's overlap is as wide as you asked, square to its seam, on cones of any size, and that a cone is at fault just when it has no room for that (src/overlaps.tests).
- The faults of uprights, against a model that feels its way along each (src/faults.tests).
- The drawing and the tables, which are read back and compared with the pieces, point for point, and that each number is printed by its own line.
- Saving, through a kill, a power loss, a failing disk, a file that's removed or overwritten, and a second copy of the program.
- The keys, the screen and undo.
