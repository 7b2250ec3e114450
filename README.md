# Boiler Cladding Patterns

Draw a boiler's barrels, cones, dome and pipes in side view, in your terminal, and see each piece unrolled into a flat sheet metal pattern as you move things. It works out the curved edges and the holes, adds an overlap at each seam, numbers the marks that meet, and flags any piece that's too large for your sheet.

    stet build
    tmp/main engine.json

The design is saved in that file as you go, and a new one starts as a small sample boiler. Sizes are in millimeters. It needs a UTF-8 terminal of 80 by 24, and draws more finely in a larger one.

| Key | Action |
|-|-|
| Tab, Shift-Tab | Select a piece |
| ↑ ↓ | Pick a measurement: the piece's own, or the overlap, tolerance or sheet size |
| ← → | Change it by the step, which `s` makes 10, 1, 0.1 or 100 |
| digits, Enter | Type it |
| `b` `c` `d` `p` | Add a barrel, cone, dome or pipe |
| `x`, `u`, `r` | Remove the piece, undo, redo |
| `z` | Look closely at the pattern and its numbered marks |
| `t` | Show the piece's tables of measurements |
| `j` | Show how well the joints agree, and all that's flagged |
| `e` | Export |
| `?`, `q` | Help, quit |

To try it, press ↓ twice, type `0` and press Enter. That moves the barrel's seam to the top, and the dome's hole splits between the two edges of the pattern. Then `e` writes full-size templates to patterns/engine.svg, and the tables to patterns/engine.txt. `--out FOLDER` chooses another folder.

## Marking out
Each piece is cut from a rectangle, its *blank*. The tables give every mark's distance across and down from the blank's top left corner, on the face that will be outside. Roll each piece until its seam edge meets the scribed seam line, and put like numbers together. Give diameters to the middle of the jacket's metal, over any lagging.

## What's proved, and what's tested
Proved:
- Every line of a pattern lies within its blank, and a piece that isn't flagged lies within the sheet, one way round or the other. If nothing is at fault and every blank fits, nothing is flagged.
- An export writes nothing while a fault is flagged, or while a piece is too large unless it's told to go ahead. That the screen asks you first is only tested, as is finding the faults.
- Each mark between two sections is given a place on both sheets, at the same angle on the boiler, wherever their seams are.
- For any angle on the boiler, exactly the layers of metal that lie there are found, on either side of a seam and in the overlap. Drawing the hole through those layers is only tested.
- A design's JSON reads back as the same design. Indenting it and writing the file are only tested.

Checked at every change: both edges of each joint are measured on their own patterns, and a difference beyond the tolerance is a fault. It's proved that no export gets past this check.

Only tested: the geometry, which turns those angles into points and numbered marks. Generated designs are rolled back up by a separate model that works by triangulation (src/rolling.tests). The tables, drawings, keys, undo and saving are tested too.
