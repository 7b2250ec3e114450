// The strip beyond a seam line: its outline, and how wide that is in the tables.
import ./design { PieceId }
import ./listing
import ./measure { Overlap, to_float }
import ./pattern { Line, Point }
import ./piece { Piece }
import ./rounding { Flipped }

// Patterns are drawn to a hundredth, so an overlap isn't narrow unless it lacks about that much.
const drawing_error = 0.009

// Each side runs from the seam line out to the far edge, which joins their last points.
pub data Outline { upper: List<Point>, lower: List<Point> }

// The cut goes out along the upper side, down the far edge and back along the lower side.
pub fn Outline.line(self, piece: PieceId) -> Line {
  far_edge = @upper.size - 1
  Line { piece, title: "Overlap", role: :overlap(far_edge), points: @upper + @lower.reversed() }
}

// The ends of the overlap's far edge, and then those of the seam line, if there's an overlap.
pub fn corners(piece: Piece) -> [Point; 4]? {
  for line in piece.lines {
    :overlap(far_edge) = line.role else continue
    seam = (try piece.lines.first_where(other => other.role is :guide)).points
    return [line.points[far_edge], line.points[far_edge + 1], seam[0], seam[1]]
  }

  none
}

// What the overlap would lack of `width` in the tables, if these figures were flipped. It's
// measured square to the seam line, and both ends are added up.
pub fn shortfall(piece: Piece, width: Overlap, flipped: Flipped) -> F64 {
  drawn = corners(piece) else return 0.0
  listed = drawn.map(corner => listing.round_point(corner, piece.round_to, flipped).vector())
  [first, second, start, end] = listed else panic("there are four")
  along = (end - start).normalize_or_zero()
  [first, second].sum(far => max(to_float(width) - (far - start).cross(along) - drawing_error, 0.0))
}

pub fn is_narrow(piece: Piece, width: Overlap) -> Bool {
  shortfall(piece, width, piece.flipped) > 0.0
}
