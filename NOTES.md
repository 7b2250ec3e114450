# Notes

## Open questions
- Does a dome need a cap? The spec calls it an upright cylinder, and a rounded cap can't be unrolled, so only its wall gets a pattern.
- Should sections overlap each other too? The overlap is added along each piece's seam. Sections butt together, as they do under a boiler band, and an upright butts against its hole.
- Should a section be made of several panels? Each has one seam, so one whose girth is more than the sheet is flagged, and isn't split.

## Rules that must always hold
1. A pattern, rolled up, is the shape that I drew, and not its mirror image.
2. Edges that meet carry the same numbered marks, and a number means one place on the boiler.
3. Edges that meet agree in length within my tolerance, or nothing is exported.
4. A hole is cut wherever metal would cover it: on both edges if it straddles a seam, in the overlap, and in both sections if it straddles a joint.
5. A piece that's too large for my sheet is never exported until I've been told.
6. The patterns that I see and export are those of the design as it is now.
7. My design is never lost, and a file that isn't mine is never overwritten.
