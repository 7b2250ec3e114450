# Boiler Cladding Patterns

This program is for a fitter who is making a new jacket of thin metal for a steam engine's boiler. You draw the boiler in side view, in your terminal, and it unrolls each piece into a flat pattern, with the curved edges and the holes worked out. It then exports full-size templates, and tables of measurements for marking out the metal.

## The words that it uses
- A **section** is one length of the boiler. It's a *barrel* if its sides are parallel, and a *cone* if they taper.
- An **upright** is a dome or a pipe, which is a cylinder that stands on top of the boiler.
- A **ring** is the circle where two sections meet, or where the boiler ends.
- A **foot** is an upright's curved lower edge. It meets the hole that's cut for it in the sections.
- A **piece** is what you cut out and roll. An upright is one piece, and a section is one or more, which are its **panels**.
- A **seam** is the straight join where a rolled piece meets itself or the next panel. The **overlap** is a strip beyond it, for fastening.
- A **blank** is the rectangle that a piece is cut from. It has to fit on your stock **sheet**.
- A **mark** is a numbered point on an edge. Two edges that meet are a **joint**. They carry the same numbers, and their lengths have to agree within your **tolerance**.

Sizes are in millimeters. Give diameters to the middle of the jacket's metal, over any lagging.

## From a new design to an export
Build the program and start it, in a UTF-8 terminal of at least 80 by 24. It draws more finely in a larger one.

    stet build
    tmp/main engine.json

Since engine.json doesn't exist yet, you get a sample boiler with a barrel, a cone and a dome. The barrel's Length is picked.

1. Type `900` and press Enter, to shorten the barrel.
2. Press ↓ twice to pick Seam, type `0` and press Enter. That moves the seam to the top, so the dome's hole splits between the two edges of the pattern.
3. Press `e`. The screen says "Exported patterns/engine.svg and patterns/engine.txt."
4. Press `q` to quit. The design is in engine.json, for next time.

patterns/engine.svg has the templates. patterns/engine.txt lists the joints, and then each piece's tables. The barrel's begin like this:

    Barrel 1: blank 2035.62 across x 900.00 down
    Measure in mm from the blank's top left corner, on its outside face.

    Front edge (cut)
    Mark   Across  Down  From last
       1     0.00  0.00
       2   167.55  0.00     167.55
       3   335.10  0.00     167.55

Further down, one half of the hole begins like this:

    Hole for Dome 1 (cut)
    Mark  Across    Down  From last
      61    0.00  720.00
      62   22.21  718.55      22.26
      63   25.00  718.16       2.82

## Marking out
The tables give every mark's distance across and down from the blank's top left corner, on the face that will be outside. From last is its distance from the point before it. Roll each piece so that its scribed seam line meets the next panel's seam edge, or its own if it's the only one, and put like numbers together.

On a template, each number is on its blank, clear of the others, and nearer to its own mark than to any with another number. It's on metal that you keep, where there's room. It may move round its mark for that, or shrink to 1 mm high. **Where marks are under 4 mm apart, or a strip is under 8 mm wide, go by the tables,** since a number there may be by the wrong mark, or on the waste.

## Keys
| Key | Action |
|-|-|
| Tab, Shift-Tab | Select a piece: a section, one of its panels, or an upright |
| ↑ ↓ | Pick a measurement: the piece's own, or the overlap, tolerance, Round to or sheet size |
| ← → | Change it by the step, which `s` makes 10, 1, 0.1 or 100 |
| digits, Enter | Type it. No letter is a command until Enter sets the number or Esc drops it |
| `b` `c` `d` `p` | Add a barrel, cone, dome or pipe |
| `f` | Fit the section to the sheet, in the fewest panels |
| `x`, `u`, `r` | Remove the section or upright, undo, redo |
| `z` | Look closely at the pattern and its numbered marks |
| `t` | Show the piece's tables of measurements |
| `j` | Show how well the joints agree, and all that's flagged |
| `e` | Export |
| `?`, `q` | Help, quit |

A section starts at the diameter where the one in front ends. So removing a cone resizes the sections behind it, unless it's the first section. You have to type your numbers, since a paste is ignored.

## Saving and exporting
The design is saved as you go. A change that you make just before Ctrl-Z is saved only when the program resumes or ends.

The screen *flags* what's wrong with a design. A *fault*, such as a dome that runs past the end of the boiler, stops the export. If a piece is too large for the sheet, or a hole cuts right through a section, `e` asks you first. **A hole across both a ring and a seam can cut a corner loose, with no flag.** Keep that corner, since it's part of the jacket.

An export is named after the design's file, without its folder or its .json. So `engine`, `engine.json` and `b/engine.json` all share one, unless you give each a folder of its own with `--out FOLDER`. **An export replaces the last one without asking, along with any notes that you added to it.** A change to the design can renumber the marks, so don't mix pieces from different exports.

## Panels
A barrel or a cone is made from 1 to 12 panels round its girth. Set that with Panels, below Seam, which the arrows change by one whatever the step. It's saved in the section as `panels`, and is 1 if that's missing. An upright stays in one piece.

- **Names.** The seams are at equal angles from the section's seam, and the side view shows them all. Panel a begins there and runs clockwise, as seen from the rear, then b, and so on: Barrel 1a, Barrel 1b. A section of one panel keeps its name.
- **Pieces.** Each panel has its own blank, tables and template, and is flagged by its own name if it's too large. Tab selects each in turn. The measurements shown are its section's, and `x`, `b` and `c` act on the whole section.
- **Seams.** Each panel's seam line meets the next panel's seam edge, and the last meets the first. Both carry the same two numbers, and `j` lists every seam. A ring has a mark at every seam of both its sections, and each side of it is measured over all its panels.
- **Overlaps.** Every panel has one beyond its seam line, measured square to that line. The panel has no room, which is a fault, if that can't reach its width before the next panel's seam line, or closes the panel's own pattern into a ring.
- **Holes.** A hole is cut in every panel and overlap that covers it, and has a mark wherever it crosses a seam or an overlap's edge. Its length leaves out the overlaps. It's a fault if one of several panels has all four corners in one hole or on its edge, since there's nothing left to cut. A section that's cut through is listed once, and the flag shows with each of its panels.
- **Fitting the sheet.** On the drawing, `f` gives the selected section the fewest panels at which none is too large, lacks room for its overlap or lies in a hole. That may be fewer than it has. The seam stays put, and one `u` undoes it. If no count will do, or an upright is selected, nothing changes, and the screen says why.

## Rounding the tables
Round to, below Tolerance, is 0.01, 0.1, 0.5 or 1 mm for the whole job. The arrows move along that list whatever the step, and stop at its ends. It's saved as `round_to`, and is 0.01 if that's missing. At 0.1, 0.5 and 1, under `t` and in the export:

- **Across and Down** are multiples of Round to, and never a whole one from the true figure. **From last** is the distance between the two points as they're printed, to the nearest multiple, and a half goes up. They have one decimal, or none at 1, and a line under the heading says what they're rounded to.
- **The blank** is rounded up, on the screen and in its template's heading too. It's that size which has to fit the sheet.
- **The overlap** is made up to the next multiple, if it isn't one. Templates, tables, blanks, flags and `f` are then all as for that overlap. The design keeps the one that you typed, and the first line of `j` and of the exported tables gives both: "overlap 25.4 mm (made 26)".
- **Your overlap and tolerance still hold** for what you mark out. A figure takes the nearest multiple unless that would narrow an overlap, or leave edges outside the tolerance. Then a few take the multiple on their other side: of twelve panels that are 167.55 wide, seven are 168 and five are 167. Rarely, a figure takes its other multiple with no need.
- **It's a fault** if the program finds no such rounding, and the flag says by how much the edges differ. That's common when the tolerance is finer than Round to. Choose a wider tolerance, or another Round to. A finer one usually helps, but in rare cases it's refused where a coarser one exports.
- **The templates' lines aren't rounded,** and carry the same numbered marks as the tables. The lengths under `j` are theirs, with two decimals.

## What's proved
The proofs cover the program's checks and its bookkeeping, for every design. They don't cover the geometry, or what's printed, drawn or shown, so each rule here relies on the tests in the next section too. `stet prove --thorough` runs the proofs.

- **Edges.** Nothing is exported unless edges that meet agree in length within the tolerance, as measured from mark to mark on the exported pieces. That covers each section and the next, every seam, and each upright and its hole. It holds because it's checked at each change, and a difference is a fault.
- **Rounding.** Every point that's listed for the tables is on a multiple of Round to, lies on its blank and keeps its number. Its Across and Down are each less than a whole Round to from the template's. The blank's sides are multiples too. An overlap's width is made up to the least multiple that's no narrower.
- **Rounded edges and overlaps.** At 0.1, 0.5 and 1, nothing is exported unless edges that meet also agree on the rounded points, and no overlap measures too narrow on them. Both are checked at each change.
- **Panels.** A section has as many panels as you asked for, starting from its seam, at angles that are equal to a millionth of a degree. Overlaps aside, they go round it exactly once. Each ends where the next begins, and its overlap goes no further than that one.
- **Numbers.** Each ring, each upright's foot and each upright's top is given numbers that nothing else is given. Both sides of a ring are given all of its numbers, and so are a foot and its hole.
- **Rings.** Each mark between two sections is given a place on both, at the same angle on the boiler, wherever their seams are.
- **Holes.** At any angle on the boiler, the program can find exactly the layers of metal that lie there, in every panel and overlap.
- **Faults.** There's a fault whenever an upright runs past an end or shares any space with another, and every fault is flagged.
- **The sheet.** Every line of a template lies within its blank. Unless the piece is flagged, those lines also fit on the sheet, one way round or the other. A design has no flags if it has no fault, no blank that's too large and no section that's cut through.
- **Fitting.** `f` picks the fewest panels at which no panel has a flag of its own, though the section as a whole may still have one. It gives up on a section only if there's no such count, and then changes nothing.
- **Cut sections.** A section is flagged as cut through whenever one upright reaches both its front and its rear, or just touches them.
- **Exporting.** Nothing is written while there's a fault. If a piece is too large or cut through, nothing is written unless you've just pressed `y`. Nothing else in a design gets it refused. An export that succeeds has written both the templates and the tables, and the editor's patterns are always those of the design as it is now.
- **Your other files.** An export checks each file before replacing it, and stops if it can't read one.
- **Templates.** The blanks are given places on the page, clear of each other.
- **Saving.** What's saved opens as the same design. A save asks to replace the file only if it still holds what the program last read or wrote. After the first write, a save never succeeds without writing the design or seeing it in the file.

## What's only tested
`stet test --thorough --scripts` runs the tests, which try these on chosen and generated designs.

- **The geometry.** Turning angles into shapes, and measuring those shapes, aren't proved. A separate model rolls designs back up by triangulation (src/rolling.tests). It follows every point of every line, on every panel and its overlap, and finds each number at one place on the boiler. Its boilers are near a real engine's size. At other sizes, the tests check that marks match, that edges agree and that unrolling stretches nothing.
- **Marks and holes.** The finished pieces keep the numbers that they're given, a seam repeats the right ones, and a ring has a mark at every seam. A hole is cut in each layer that covers it, and in the right section.
- **Curves.** Straight lines between the tables' points stay within the tolerance of the curve, before they're rounded. Feet and their overlaps are compared with the true curve (src/strays.tests), and other lines with the curve as it's drawn.
- **Edges.** A sound design passes the check of its edges, even in many panels at the finest tolerance (src/panels.tests). Where rounding points to a hundredth spoils an edge, the program tries other roundings, and it could run out of them.
- **Overlaps.** Each panel's overlap is drawn at the width that you asked for, or the made-up one, square to its seam. On cones of any size, it's at fault just when it has no room for that (src/overlaps.tests).
- **Rounded tables.** They're read back from their text and measured (src/rounded.tests). They're at fault just when edges disagree, an end of the boiler misses its girth or an overlap is narrow. Every figure is the nearest if rounding them all that way is sound, and it's the rounded-up blank that has to fit the sheet. Ordinary engines find a rounding, though the search can miss one that exists.
- **Flags.** An upright that overhangs or is too short is found, as it is by a model that feels its way along each (src/faults.tests). So is a panel that lies in a hole (src/panels.tests). The flag on a section that's cut through names the right upright.
- **Fitting.** The flags that `f` heeds are the three under "Fitting the sheet", and it changes only the count.
- **The drawing and the tables.** They're read back and compared with the pieces, point for point. Sample exports keep their tables and lines byte for byte, and their well-placed numbers stay put (src/export.tests).
- **A template's numbers.** They're on the blank, on kept metal, clear of each other, and by their own marks and lines (src/numbers.tests). That takes a digit to be at most 0.64 of the font's size wide.
- **Exporting.** `e` exports the editor's patterns under the right names, its question lists every flag, and an old export is told from a file of yours.
- **Saving.** Saves happen when they should. They're tried with a kill, a power loss, a failing disk, a file that's removed or overwritten, and a second copy of the program.
- **The screen.** The keys and undo do what's said above, nothing that's typed into a number acts as a command, and every flag can be read in full at 80 by 24.
