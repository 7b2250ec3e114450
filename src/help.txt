On the drawing
  Tab, Shift-Tab   select the next or the previous piece
  Up, Down         pick a measurement
  Left, Right      change it by the step
  s                make the step 10, 1, 0.1 or 100
  0-9, Enter       type a measurement, in mm or degrees
  b, c             add a barrel or a cone, behind the selected section
  d, p             add a dome or a pipe
  x                remove the selected piece
  u, r             undo, redo

Anywhere
  z                look closely at the pattern and its numbered marks
  t                the piece's tables of measurements
  j                how well the joints agree, and all that's flagged
  e                export full-size templates and the tables
  Esc              back to the drawing
  q                quit (the design is saved as you go)

A pattern is seen from outside, with its front or top edge uppermost.
Seams are yellow. In the side view, one on the far side is dashed.
