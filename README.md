# Boiler Cladding Patterns

Draw a boiler's barrels, cones, dome and pipes in side view, in your terminal, and see each piece unrolled into a flat sheet metal pattern as you move things. It divides a section into panels, works out the curved edges and the holes, adds an overlap at each seam, numbers the marks that meet, and flags any piece that's too large for your sheet, or that a hole cuts right through.

    stet build
    tmp/main engine.json

The design is saved in that file as you go, and a new one starts as a small sample boiler. Sizes are in millimeters. It needs a UTF-8 terminal of 80 by 24, and draws more finely in a larger one.

| Key | Action |
|-|-|
| Tab, Shift-Tab | Select a piece: a section, one of its panels, or an upright |
| ↑ ↓ | Pick a measurement: the piece's own, or the overlap, tolerance, Round to or sheet size |
| ← → | Change it by the step, which `s` makes 10, 1, 0.1 or 100 |
| digits, Enter | Type it. No letter is a command until Enter sets the number or Esc drops it |
| `b` `c` `d` `p` | Add a barrel, cone, dome or pipe |
| `f` | Fit the section to the sheet, in the fewest panels |
| `x`, `u`, `r` | Remove the section or upright, undo, redo |
| `z` | Look closely at the pattern and its numbered marks |
| `t` | Show the piece's tables of measurements |
| `j` | Show how well the joints agree, and all that's flagged |
| `e` | Export |
| `?`, `q` | Help, quit |

To try it, press ↓ twice, type `0` and press Enter. That moves the barrel's seam to the top, and the dome's hole splits between the two edges of the pattern. Then `e` writes full-size templates to patterns/engine.svg, and the tables to patterns/engine.txt. `--out FOLDER` chooses another folder. Two designs with one file name, such as a/engine.json and b/engine.json, share an export, so use `--out` to keep them apart.

## Panels
A barrel or a cone is made from 1 to 12 panels round its girth. Set that with Panels, below Seam, which the arrows change by one whatever the step. It's saved in the section as `panels`, and is 1 if that's missing. An upright stays in one piece.

- **Names.** The seams are at equal angles from the section's seam, and the side view shows them all. Panel a begins there and runs clockwise, as seen from the rear, then b, and so on: Barrel 1a, Barrel 1b. A section of one panel keeps its name.
- **Pieces.** Each panel has its own blank, tables and template, and is flagged by its own name if it's too large. Tab selects each in turn. The measurements shown are its section's, and `x`, `b` and `c` act on the whole section.
- **Seams.** Each panel's seam line meets the next panel's seam edge, and the last meets the first. Both carry the same two numbers, and `j` lists every seam. A ring has a mark at every seam of both its sections, and each side of it is measured over all its panels.
- **Overlaps.** Every panel has one beyond its seam line, measured square to that line. The panel has no room, which is a fault, if that can't reach its width before the next panel's seam line, or closes the panel's own pattern into a ring.
- **Holes.** A hole is cut in every panel and overlap that covers it, and has a mark wherever it crosses a seam or an overlap's edge. Its length leaves out the overlaps. It's a fault if one of several panels has all four corners in one hole or on its edge, since there's nothing left to cut. A section that's cut through is listed once, and the flag shows with each of its panels.
- **Fitting the sheet.** On the drawing, `f` gives the selected section the fewest panels at which none is too large, lacks room for its overlap or lies in a hole. That may be fewer than it has. The seam stays put, and one `u` undoes it. If no count will do, or an upright is selected, nothing changes, and the screen says why.

## Marking out
Each piece is cut from a rectangle, its *blank*. The tables give every mark's distance across and down from the blank's top left corner, on the face that will be outside. Roll each piece so that its scribed seam line meets the next panel's seam edge, or its own if it's the only one, and put like numbers together. Give diameters to the middle of the jacket's metal, over any lagging.

On a template, each number is on its blank, clear of the others, and nearer to its own mark than to any with another number. It's on metal that you keep, where there's room. It may move round its mark for that, or shrink to 1 mm high. **Where marks are under 4 mm apart, or a strip is under 8 mm wide, go by the tables,** since a number there may be by the wrong mark, or on the waste.

## Rounding the tables
Round to, below Tolerance, is 0.01, 0.1, 0.5 or 1 mm for the whole job. The arrows move along that list whatever the step, and stop at its ends. It's saved as `round_to`, and is 0.01 if that's missing. At 0.1, 0.5 and 1, under `t` and in the export:

- **Across and Down** are multiples of Round to, and never a whole one from the true figure. **From last** is the distance between the two points as they're printed, to the nearest multiple, and a half goes up. They have one decimal, or none at 1, and a line under the heading says what they're rounded to.
- **The blank** is rounded up, on the screen and in its template's heading too. It's that size which has to fit the sheet.
- **The overlap** is made up to the next multiple, if it isn't one. Templates, tables, blanks, flags and `f` are then all as for that overlap. The design keeps the one that you typed, and the first line of `j` and of the exported tables gives both: "overlap 25.4 mm (made 26)".
- **Your overlap and tolerance still hold** for what you mark out. A figure takes the nearest multiple unless that would narrow an overlap, or leave edges outside the tolerance. Then a few take the multiple on their other side: of twelve panels that are 167.55 wide, seven are 168 and five are 167.
- **It's a fault** if the program finds no such rounding, and the flag says by how much the edges differ. That's common when the tolerance is finer than Round to. Choose a finer Round to, or a wider tolerance.
- **The templates' lines aren't rounded,** and carry the same numbered marks as the tables. The lengths under `j` are theirs, with two decimals.

## What's proved, and what's tested
The proofs cover the checks and the bookkeeping. Turning angles into shapes, measuring those shapes, and what's printed, drawn or shown on the screen are only tested, so each rule below relies on those tests too.

Proved:
- **Edges.** Nothing is exported unless edges that meet agree in length within the tolerance, as measured from mark to mark on the exported pieces. That covers each section and the next, every seam, and each upright and its hole. It's checked at each change, and a difference is a fault. That a sound design passes is only tested.
- **Rounding.** Every point that's listed for the tables is on a multiple of Round to, lies on its blank and keeps its number. Its Across and Down are each less than a whole Round to from the template's. The blank's sides are multiples too. That a figure takes the nearest multiple where it can is only tested.
- **Rounded edges and overlaps.** An overlap is made up to the least multiple of Round to that's no narrower. That the patterns are drawn with it is only tested. At 0.1, 0.5 and 1, nothing is exported unless edges that meet also agree on the rounded points, and no overlap measures too narrow on them. Both are checked at each change. That an end of the boiler keeps its girth is only tested.
- **Panels.** A section has as many panels as you asked for, starting from its seam, at angles that are equal to a millionth of a degree. Overlaps aside, they go round it exactly once. Each ends where the next begins, and its overlap goes no further than that one.
- **Numbers.** Each ring, each upright's foot and each upright's top is given numbers that nothing else is given. Both sides of a ring are given all of its numbers, and so are a foot and its hole. That the finished pieces keep them, and which ones a seam repeats, are only tested.
- **Rings.** Each mark between two sections is given a place on both, at the same angle on the boiler, wherever their seams are. That every seam has a mark is only tested.
- **Holes.** At any angle on the boiler, the program can find exactly the layers of metal that lie there, in every panel and overlap. That a hole is then cut in each of those layers, and in the right section, is only tested.
- **Faults.** There's a fault whenever an upright runs past an end or shares any space with another, and every fault is flagged. Finding an overhang, an upright that's too short, an overlap that has no room or a panel that lies in a hole is only tested.
- **The sheet.** Every line of a template lies within its blank. Unless the piece is flagged, those lines also fit on the sheet, one way round or the other. That the rounded-up blank fits too is only tested. A design has no flags if it has no fault, no blank that's too large and no section that's cut through.
- **Fitting.** `f` picks the fewest panels at which no panel has a flag of its own. It gives up on a section only if there's no such count, and then changes nothing. That those flags are the three under "Fitting the sheet", and that only the count changes, are only tested. The section as a whole can still be at fault afterward, as when its rounded edges miss the tolerance.
- **Cut sections.** A section is flagged as cut through whenever one upright reaches both its front and its rear, or just touches them. That the flag names that upright is only tested.
- **Exporting.** Nothing is written while there's a fault. If a piece is too large or cut through, nothing is written unless you've just pressed `y`. Nothing else in a design gets it refused. An export that succeeds has written both the templates and the tables, and the editor's patterns are always those of the design as it is now. That `e` exports those patterns, the question that it asks and the files' names are only tested.
- **Your other files.** An export checks each file before replacing it, and stops if it can't read one. Telling an old export from a file of yours is only tested.
- **Templates.** The blanks are given places on the page, clear of each other.
- **Saving.** What's saved opens as the same design. A save asks to replace the file only if it still holds what the program last read or wrote. After the first write, a save never succeeds without writing the design or seeing it in the file. When saves happen, and what the disk does with them, are only tested.

Only tested:
- The geometry. A separate model rolls generated designs back up by triangulation (src/rolling.tests). It follows every point of every line, on every panel and its overlap, and finds each number at one place on the boiler. Its boilers are near a real engine's size. At other sizes, the tests check that marks match, that edges agree and that unrolling stretches nothing.
- That straight lines between the tables' points stay within the tolerance of the curve, before they're rounded. Feet and their overlaps are compared with the true curve (src/strays.tests), and other lines with the curve as it's drawn.
- That designs keep the tables and lines that they had before there were panels, a Round to or a made-up overlap, byte for byte, and that well-placed numbers stay put (src/export.tests).
- That rounding points to a hundredth doesn't get a sound ring or hole refused, even in many panels at the finest tolerance (src/panels.tests). The program tries other roundings, and could run out of them.
- Rounded tables, which are read back from their text and measured (src/rounded.tests): that they're at fault just when edges disagree or an overlap is narrow, that every figure is the nearest if rounding them all that way is sound, and that ordinary engines find a rounding. The search can miss one that exists.
- That each panel's overlap is as wide as you asked, square to its seam, on cones of any size, and that it's at fault just when it has no room for that (src/overlaps.tests).
- The faults of uprights, against a model that feels its way along each (src/faults.tests), and panels in holes, against one that looks all over each (src/panels.tests).
- The drawing and the tables, which are read back and compared with the pieces, point for point, and that each number is printed by its own line.
- That a template's numbers are on the blank, on kept metal, clear of each other and by their own marks (src/numbers.tests). That takes a digit to be at most 0.64 of the font's size wide.
- Saving, through a kill, a power loss, a failing disk, a file that's removed or overwritten, and a second copy of the program.
- The keys, the screen and undo, that nothing typed into a number acts as a command, and that every flag can be read in full at 80 by 24.
