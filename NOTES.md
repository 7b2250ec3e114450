# Notes

## Open questions
None.

## Rules that must always hold
1. The pieces, rolled up and fastened together, are the shape that I drew, and not its mirror image. Each panel is a piece, in this rule and every other. Overlaps and holes aside, a section's panels cover every part of it exactly once. Every seam has one overlap, which in an export is never narrower than I asked, square to the seam, except where a hole cuts it.
2. Edges that meet carry the same numbered marks, and a number means one place on the boiler. They agree in length within my tolerance, or nothing is exported.
3. A hole is cut wherever metal would cover it: on both edges if it straddles a seam, in the overlap, and in both sections if it straddles a ring.
4. A piece that's too large for my sheet, or a section that a hole cuts through, is never exported until I've been told.
5. The patterns that I see and export are those of the design as it is now.
6. My design is never lost. A save overwrites nothing but that design, and an export nothing but an earlier export.
7. Every Across and Down in a piece's tables is a multiple of Round to, and lies on that piece's blank.
8. Only a design that would otherwise be refused has its points rounded to a hundredth another way.
9. Nothing that I type into a number changes the design until Enter accepts it.
10. Where there's room, every number on a template can be read, on its blank and by its own mark. Only one that would mislead me leaves its usual place.

## Other rules
- A section starts at the diameter where the last one ended, so a step is drawn as a short cone. Changing a barrel's diameter changes the barrels joined to it, and the ends of the cones that they meet. Adding a cone changes the diameter behind it, and so does removing one, unless it's the first section.
- Sections butt together, as they do under a boiler band, and an upright butts against its hole.
- A section has from 1 to 12 panels, and an upright is one piece. A new section has 1, and so does a saved one without `panels`. The arrows change the count by one, whatever the step. If the selected panel goes, the section's last one is selected.
- The seams are at equal angles from the section's seam. Panel a begins there and runs clockwise, as seen from the rear, then b, and so on. Each panel's seam line meets the next one's seam edge, and the last meets the first. A section of one panel has no letter.
- Points are rounded to a hundredth, and not all the same way, so like panels can differ by 0.01 mm. That way their edges add up to the girth. If that rounding still leaves a ring or a hole outside the tolerance, its sections are rounded other ways, up to 16 of them, before it's a fault.
- `f` gives the selected section the fewest panels at which none is too large, lacks room for its overlap or lies in a hole. It leaves the seam alone, and heeds no other flag. If the section has that count already, there's nothing to undo.
- A cone is centered, or keeps its bottom or its top level.
- A section's seam is in degrees from the top, clockwise as seen from the rear. An upright's is from the front, counterclockwise as seen from above. Left and right are as seen from the rear.
- An upright stands on top of the boiler, and may be set to one side. Its position is from the front of the boiler, and stays the same when sections change. Its height is from the boiler's top line at that position. Its hole has no clearance.
- A dome has no cap, so only its wall gets a pattern.
- These are faults, which can be drawn but not exported: an upright that runs past an end, overhangs a side, runs into another or doesn't clear the top line; an overlap that can't reach its width before the next panel's seam line, which on a lone piece is right round, or that closes its own pattern into a ring; a panel that lies in a hole; and edges that can't meet the tolerance.
- A panel lies in a hole if its section has several, and its four corners, overlap aside, are all in one hole or on its edge. An upright that can't stand has no hole.
- A panel isn't flagged because a hole crosses both its seams, though that parts it into a front piece and a rear piece. `f` can choose such a count.
- Being too large, lacking room for an overlap and lying in a hole are flags on a panel. Being cut through and missing the tolerance are flags on the section, which are listed once, and show with each of its panels.
- A section is flagged as cut through by each upright that reaches both its front and its rear, where just touching counts. That goes by the upright's position and diameter alone, even if it's at fault. The flag isn't a fault: like a piece that's too large, it shows on the screen, under `j` and in the tables, and `e` asks first. One question lists every flag of both kinds, scrolling if need be, and one `y` answers it.
- Two uprights that touch each other, and each reach one ring, don't flag a section as cut through, though they leave its pattern joined only at a point.
- A template says if its piece is too large, but not if its section is cut through. The tables say both.
- An overlap that isn't a multiple of Round to is made up to the next one, and everything is then as for that overlap: templates, tables, blanks, flags and `f`. The design keeps and shows the one that I typed.
- One overlap serves every piece, and each panel has it beyond its own seam line. On a cone it carries on round, and widens with the diameter. It goes just far enough that its corner at the smaller end is the stated width from the seam line, measured on the flat pattern, square to that line, which is extended if need be. The tables give its corners, a point at least every 15 degrees, one wherever it crosses a ring, and enough more that straight lines between them stay within the tolerance of the curve.
- A joint has from 12 to 2,880 equal divisions: enough that straight lines between its marks stay within the tolerance of the curve, and give lengths that agree within it. A ring also has a mark at every seam of both its sections, and a hole has one wherever it crosses a ring, a seam or the edge of an overlap. Each side of a ring, and each hole, is measured over all its panels, without the overlaps.
- Round to is 0.01, 0.1, 0.5 or 1 mm, for the whole job. A new design has 0.01, and so does a saved one without `round_to`. The arrows move along that list whatever the step, and stop at its ends.
- An Across or a Down is rounded from its figure at 0.01, to the nearest multiple, and a half goes up. It takes its other multiple only to keep an overlap at its full width, or edges within the tolerance. It's never a whole Round to from its figure. On one piece, equal figures are rounded alike, and no two change places.
- From last is the distance between the printed points, to the nearest multiple. The templates' lines and the lengths under `j` aren't rounded, and Round to changes the lines and the marks only by making up the overlap. So a rounded point can be off its curve by that rounding as well as by the tolerance.
- A blank is rounded up to a multiple of Round to. That's its size everywhere: in the tables, on the screen, in its template's heading, and when it's tried on the sheet, as by `f`.
- Rounded tables are held to the tolerance and to the overlap's width, since the fitter marks out from them. So at 0.1, 0.5 and 1, edges and overlaps are measured on the tables as well as on the templates, and an end of the boiler is held to its true girth. It's a fault if edges then miss the tolerance, or an overlap, even an upright's, is narrower than I asked by a hundredth, which is as fine as patterns are drawn. Those flags are on the section or the upright, so `f` doesn't heed them.
- Marks are numbered through the whole jacket, so a change can renumber them. Don't mix pieces from different exports.
- On a template, every number lies on its blank, and on metal that's kept where there's room. It's clear of every other number, and its middle is nearer to its own mark than to any with another number. It moves and shrinks for that, and to stay on its own side of a narrow strip, but is never under 1 mm high, and none is left out. Its tick doesn't move. Where marks are under 4 mm apart, or a strip is under 8 mm wide, it does what it can, and the tables are what to go by.
- A small number on kept metal is chosen over a large one on the waste. A mark that a hole cuts away has its number beside it on the waste, unless there's kept metal close by.
- Where a hole bites into an edge, the whole edge is still drawn and listed, to mark out from.
- A blank is tried along the sheet and across it, with no margin, and never at a slant. A cone, or a panel of one, lies with the ends of its front edge level, overlap included.
- An export replaces the last one of the same name in its folder, without asking, even if that came from another design with the same file name. If any other file has one of its names, or a file there can't be read, nothing is exported. One that's refused leaves the last one as it was. If it stops partway, its tables say only that it didn't finish.
- A changed design is saved within a second, and at the end. If the disk fails, or something else has changed the file, the screen says so, and the save is tried again each second. If it still fails at the end, the design is printed, and the exit code is 1. The same happens if a changed design was saved, but is no longer in its file at the end.
- A number is begun by a digit, a point, a comma or a minus. Every printable character then joins it, and none is a command until Backspace has taken them all back. Enter refuses what isn't a plain number, as with a comma, a space, a unit or an exponent. Esc, Tab and the arrows drop the number, and do their usual jobs.
- At 80 by 24, every flag can be read in full wherever flags are listed. Under `j` and `t`, a line that's too long carries on below.
- Numbers have up to two decimals. Lengths, heights and sheets are 1 to 50,000 mm, diameters 2 to 10,000, positions 0 to 1,000,000, offsets up to 5,000 either way, the overlap 0 to 500 and the tolerance 0.05 to 50. The arrows always step the tolerance by 0.05.
