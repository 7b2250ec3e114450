On the drawing
  Tab, Shift-Tab   select the next or the previous piece
  Up, Down         pick a measurement
  Left, Right      change it by the step
  s                make the step 10, 1, 0.1 or 100
  0-9, Enter       type a measurement, in mm or degrees (Esc drops it)
  b, c             add a barrel or a cone, behind the selected section
  d, p             add a dome or a pipe
  x                remove the selected section or upright
  f                fit the selected section to the sheet, in panels
  u, r             undo, redo

Anywhere
  z                look closely at the pattern and its numbered marks
  t                the piece's tables of measurements
  j                how well the joints agree, and all that's flagged
  e                export full-size templates and the tables
  Esc              back to the drawing
  q                quit (the design is saved as you go)

A pattern is seen from outside, with its front or top edge uppermost.
Seams are yellow. In the side view, one on the far side is dashed.

Panels
  A barrel or a cone is made from 1 to 12 panels, as Panels says. The
  arrows change that by one. An upright stays in one piece.

  The seams are at equal angles from the section's seam. Panel a begins
  there and runs clockwise, as seen from the rear, then b, and so on. The
  side view shows every seam.

  Each panel is a piece, with its own blank, tables and template, and is
  flagged by its own name if it's too large. Tab selects each in turn. The
  measurements are its section's, and x, b and c act on the whole section.

  Each panel's seam line meets the next one's seam edge, and the last
  meets the first. Both carry the same two numbers, and j lists every
  seam. A ring has a mark at every seam, and is measured over all its
  panels.

  Every panel has an overlap beyond its seam line. It has no room, which
  is a fault, if that can't reach its width before the next panel's seam
  line, or closes the panel's own pattern into a ring.

  A hole is cut in every panel and overlap that covers it, with a mark
  wherever it crosses a seam or an overlap's edge. It's a fault if one of
  several panels has all four corners in a hole. A section that's cut
  through is listed once, and shows with each of its panels.

  f gives a section the fewest panels at which none is too large, lacks
  room for its overlap or lies in a hole. That may be fewer than it has.
  Its seam stays put, and u undoes it. If no count will do, f says so.

Round to
  Round to is 0.01, 0.1, 0.5 or 1 mm, for the whole job. The arrows move
  along that list. At 0.1, 0.5 and 1, every Across and Down in the tables
  is a multiple of it, and so is From last, which is measured between the
  points as they're printed. Blanks are rounded up, and it's that size
  which has to fit the sheet.

  A figure takes the nearest multiple, unless that would narrow an overlap
  or leave edges outside your tolerance. Then it takes the one on its
  other side, so like panels can differ. If that doesn't mend it, it's a
  fault: choose a finer Round to, or a wider tolerance.

  An overlap that isn't a multiple is made up to the next one, on the
  templates too. Overlap still shows what you typed, and j gives both.

  The templates' lines aren't rounded, and have the same numbered marks as
  the tables. The lengths under j are theirs, with two decimals.
