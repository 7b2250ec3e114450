// Lays a square on the seam line of a cone's pattern, and measures its overlap.
import ./design { Design, Lie, Section, Taper }
import ./jacket { Jacket }
import ./measure { Bearing, Diameter, Length, Mm, to_float }
import ./pattern { Line, Piece, Point }

fn cone(front: Diameter, rear: Diameter, length: Length, lie: Lie, seam: Bearing) -> Design {
  taper = Taper { rear_diameter: rear, lie }
  Design { front_diameter: front, sections: [Section { length, seam, taper }] }
}

fn titled(piece: Piece, title: Str) -> Line {
  piece.lines.first_where(line => line.title == title) else panic("{piece.name} has no {title}")
}

// How far a point is past the seam line, which is extended if need be.
fn width_at(piece: Piece, point: Point) -> F64 {
  [front, rear] = titled(piece, "Seam line").vectors() else panic("a seam line is straight")
  (point.vector() - front).cross(rear - front) / (rear - front).length()
}

// The overlap's corners that are away from the seam line, at the front and at the rear.
fn far_corners(piece: Piece) -> (Point, Point) {
  outline = titled(piece, "Overlap").points
  (outline[outline.size / 2 - 1], outline[outline.size / 2])
}

fn check_blank(piece: Piece, across: Mm, down: Mm) {
  expect (piece.blank.across - across).abs() <= 0.2 and (piece.blank.down - down).abs() <= 0.2
}

fn check_pattern(design: Design, widths: (F64, F64), blank: (Mm, Mm)) {
  jacket = Jacket(design)
  expect jacket.flags().is_empty()
  piece = jacket.pieces[0]
  (front, rear) = far_corners(piece)
  expect (width_at(piece, front) - widths.0).abs() <= 0.02
  expect (width_at(piece, rear) - widths.1).abs() <= 0.02
  check_blank(piece, blank.0, blank.1)
}

test "a steep flat-bottomed step has its full overlap, square to the seam" {
  check_pattern(cone(640, 760, 50, :flat_bottom, 90), (25.0, 29.69), (1372.75, 800.51))
  check_pattern(cone(640, 760, 10, :flat_bottom, 150), (25.0, 29.69), (922.76, 763.58))
}

test "so has a flat-topped one that narrows" {
  check_pattern(cone(760, 640, 20, :flat_top, 30), (29.69, 25.0), (931.96, 776.87))
}

test "the sample's gentle cone needs no larger a blank for that" {
  pieces = Jacket(Design.sample()).pieces
  check_blank(pieces[0], 2035.62, 1000)
  check_blank(pieces[1], 2366.73, 900.06)
}

test "a cone whose smaller end is nearer to its apex than the overlap is wide has no room for it" {
  funnel = cone(20, 60, 30, :centered, 180)
  jacket = Jacket(funnel)
  expect jacket.faults.map(fault => jacket.describe(fault))
    == ["Cone 1 has no room for so wide an overlap"]
  check_pattern(Design { ..funnel, overlap: 15 }, (15.0, 45.0), (108.17, 87.38))
}
