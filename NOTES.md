# Notes

## Open questions
- Should a section be flagged if two uprights part it between them? It isn't, since a flag needs one upright that reaches both rings. Two that touch each other, and each reach one ring, leave its pattern joined only at a point.
- Should a template say that its section is cut through, as it does if it's too large? It doesn't, since the patterns weren't to change. The tables say so.

## Rules that must always hold
1. A pattern, rolled up, is the shape that I drew, and not its mirror image.
2. Edges that meet carry the same numbered marks, and a number means one place on the boiler.
3. Edges that meet agree in length within my tolerance, or nothing is exported.
4. A hole is cut wherever metal would cover it: on both edges if it straddles a seam, in the overlap, and in both sections if it straddles a joint.
5. A piece that's too large for my sheet is never exported until I've been told.
6. The patterns that I see and export are those of the design as it is now.
7. My design is never lost, and neither a save nor an export overwrites something else.
8. An exported section's overlap is never narrower than I asked, square to its seam, except where a hole cuts it.
9. A section that a hole cuts through is never exported until I've been told.

## Other rules
- A section starts at the diameter where the last one ended, so a step is drawn as a short cone. Changing a barrel's diameter changes the barrels joined to it, and the ends of the cones that they meet. Adding a cone changes the diameter behind it, and so does removing one, unless it's the first section.
- Sections butt together, as they do under a boiler band, and an upright butts against its hole. Each section has one seam, so one whose girth is more than the sheet is flagged, and isn't split.
- A cone is centered, or keeps its bottom or its top level.
- A section's seam is in degrees from the top, clockwise as seen from the rear. An upright's is from the front, counterclockwise as seen from above. Left and right are as seen from the rear.
- An upright stands on top of the boiler, and may be set to one side. Its position is from the front of the boiler, and stays the same when sections change. Its height is from the boiler's top line at that position. Its hole has no clearance.
- A dome has no cap, so only its wall gets a pattern.
- These are faults, which can be drawn but not exported: an upright that runs past an end, overhangs a side, runs into another or doesn't clear the top line; an overlap that can't reach its width before it goes right round a piece, or closes a cone's pattern into a ring; and edges that can't meet the tolerance.
- A section is flagged as cut through by each upright that reaches both its front and its rear, where just touching counts. That goes by the upright's position and diameter alone, even if it's at fault. The flag isn't a fault: like a piece that's too large, it shows on the screen, under `j` and in the tables, and `e` asks first. One question lists every flag of both kinds, scrolling if need be, and one `y` answers it.
- One overlap serves every piece. On a cone it carries on round, and widens with the diameter. It goes just far enough that its corner at the smaller end is the stated width from the seam line, measured on the flat pattern, square to that line, which is extended if need be. The tables give its corners, a point at least every 15 degrees, one wherever it crosses a ring, and enough more that straight lines between them stay within the tolerance of the curve.
- A joint has from 12 to 2,880 equal divisions: enough that straight lines between its marks stay within the tolerance of the curve, and give lengths that agree within it. A ring also has a mark at each seam, and a hole has one wherever it crosses a ring, a seam or the edge of an overlap.
- Marks are numbered through the whole jacket, so a change can renumber them. Don't mix pieces from different exports.
- On a template, a number shrinks to stay on its own side of a narrow strip, down to 1 mm high. On a strip under 8 mm wide, go by the tables.
- Where a hole bites into an edge, the whole edge is still drawn and listed, to mark out from.
- A blank is tried along the sheet and across it, with no margin, and never at a slant. A cone lies with the ends of its front edge level, overlap included.
- An export replaces the last one of the same name in its folder, without asking, even if that came from another design with the same file name. If any other file has one of its names, or a file there can't be read, nothing is exported. One that's refused leaves the last one as it was. If it stops partway, its tables say only that it didn't finish.
- A changed design is saved within a second, and at the end. If the disk fails, or something else has changed the file, the screen says so, and the save is tried again each second. If it still fails at the end, the design is printed, and the exit code is 1. The same happens if a changed design was saved, but is no longer in its file at the end.
- A typed number counts only at Enter, which refuses one that has a comma, a space or a unit in it. A key that's a command drops the number, and does its usual job.
- Numbers have up to two decimals. Lengths, heights and sheets are 1 to 50,000 mm, diameters 2 to 10,000, positions 0 to 1,000,000, offsets up to 5,000 either way, the overlap 0 to 500 and the tolerance 0.05 to 50. The arrows always step the tolerance by 0.05.
