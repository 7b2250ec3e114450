# Notes

## Open questions
- Should the help under `?` mention the two rare cases that README.md gives under "Rounding the tables"? It reads as if there were none, and is left so because the screen wasn't to change.

## Rules that must always hold
1. The pieces, rolled up and fastened together, are the shape that I drew, and not its mirror image. Each panel is a piece, in this rule and every other. Overlaps and holes aside, a section's panels cover every part of it exactly once. Every seam has one overlap, which in an export is never narrower than I asked, square to the seam, except where a hole cuts it.
2. Edges that meet carry the same numbered marks, and a number means one place on the boiler. They agree in length within my tolerance, or nothing is exported.
3. A hole is cut wherever metal would cover it: on both edges if it straddles a seam, in the overlap, and in both sections if it straddles a ring.
4. A piece that's too large for my sheet, or a section that a hole cuts through, is never exported until I've been told.
5. The patterns that I see and export are those of the design as it is now.
6. My design is never lost. A save overwrites nothing but that design, and an export nothing but an earlier export.
7. Every Across and Down in a piece's tables is a multiple of Round to, and lies on that piece's blank.
8. Only a design that would otherwise be refused has its points rounded to a hundredth another way.
9. Nothing that I type into a number changes the design until Enter accepts it.
10. Where there's room, every number on a template can be read, on its blank and by its own mark. Only one that would mislead me leaves its usual place.

## Other rules
- A step in the boiler is drawn as a short cone. Changing a barrel's diameter changes the barrels joined to it, and the ends of the cones that they meet. Adding a cone changes the diameter behind it.
- Sections butt together, as they do under a boiler band, and an upright butts against its hole.
- A new section has one panel. If the selected panel goes, the section's last one is selected.
- A new upright goes as near to the middle of its section as there's room. If there's none anywhere, it goes in the middle, and is flagged.
- Points are rounded to a hundredth, and not all the same way, so like panels can differ by 0.01 mm. That way their edges add up to the girth. If that rounding still leaves a ring or a hole outside the tolerance, its sections are rounded other ways, up to 16 of them, before it's a fault.
- A change that's refused leaves nothing to undo, and nor does `f` on a section that has the right count already.
- A cone is centered, or keeps its bottom or its top level.
- A section's seam is in degrees from the top, clockwise as seen from the rear. An upright's is from the front, counterclockwise as seen from above. Both go round and round, so -90 is 270. Left and right are as seen from the rear.
- An upright stands on top of the boiler, and may be set to one side. Its position is from the front of the boiler, and stays the same when sections change. Its height is from the boiler's top line at that position. Its hole has no clearance.
- A dome has no cap, so only its wall gets a pattern.
- An upright is at fault if it runs past an end, overhangs a side, runs into another, doesn't clear the top line or has an overlap that would go right round. One that can't stand has no pattern and no hole.
- Whether a panel lies in a hole goes by its corners without the overlap.
- A panel isn't flagged because a hole crosses both its seams, though that parts it into a front piece and a rear piece. `f` can choose such a count.
- Missing the tolerance, or having too narrow an overlap once it's rounded, is a flag on the section or the upright, so `f` doesn't heed it. It's listed once, and shows with each panel.
- Each upright that cuts through a section flags it, going by its position and diameter alone, even if it's at fault. The export's one question lists every such flag and every piece that's too large, scrolling if need be, and one `y` answers it.
- Two uprights that touch each other, and each reach one ring, don't flag a section as cut through, though they leave its pattern joined only at a point.
- A template says if its piece is too large, but not if its section is cut through. The tables say both.
- One overlap serves every piece. On a cone it carries on round, and widens with the diameter. It goes just far enough that its corner at the smaller end is the stated width from the seam line, measured on the flat pattern, square to that line, which is extended if need be. The tables give its corners, a point at least every 15 degrees, one wherever it crosses a ring, and enough more that straight lines between them stay within the tolerance of the curve.
- A joint has from 12 to 2,880 equal divisions: enough that straight lines between its marks stay within the tolerance of the curve, and give lengths that agree within it. A hole also has a mark wherever it crosses a ring.
- An Across or a Down is rounded from its figure at 0.01, and a half goes up. On one piece, equal figures are rounded alike, and no two change places.
- Round to changes the marks only by making up the overlap. So a rounded point can be off its curve by that rounding as well as by the tolerance.
- In rounded tables, an overlap, even an upright's, is too narrow once it lacks a hundredth, which is as fine as patterns are drawn.
- On a template, no number is left out, and a tick never moves. A number also moves or shrinks to stay on its own side of a narrow strip.
- A small number on kept metal is chosen over a large one on the waste. A mark that a hole cuts away has its number beside it on the waste, unless there's kept metal close by.
- Where a hole bites into an edge, the whole edge is still drawn and listed, to mark out from.
- A blank is tried along the sheet and across it, with no margin, and never at a slant. A cone, or a panel of one, lies with the ends of its front edge level, overlap included.
- If a file that isn't an export has one of the export's names, nothing is exported. An export that's refused leaves the last one as it was. If it stops partway, its tables say only that it didn't finish.
- A changed design is saved within a second while the program is running, and at the end. If the disk fails, or something else has changed the file, the screen says so, and the save is tried again each second. If it still fails at the end, the design is printed, and the exit code is 1. The same happens if a changed design was saved, but is no longer in its file at the end.
- A number is begun by a digit, a point, a comma or a minus. Every printable character then joins it, and none is a command until Backspace has taken them all back. Enter refuses what isn't a plain number, as with a comma, a space, a unit or an exponent. Esc, Tab and the arrows drop the number, and do their usual jobs.
- Under `j` and `t`, a line that's too long carries on below.
- Under `z`, `+` or `=` doubles the view's scale, up to six times, and `-` halves it.
- Numbers have up to two decimals. Lengths, heights and sheets are 1 to 50,000 mm, diameters 2 to 10,000, positions 0 to 1,000,000, offsets up to 5,000 either way, the overlap 0 to 500 and the tolerance 0.05 to 50. The arrows always step the tolerance by 0.05.
