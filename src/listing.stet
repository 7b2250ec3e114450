// A piece's lines as its tables list them: just the points that are marked out, and those rounded.
import ./measure { RoundTo }
import ./pattern { Line, Point }
import ./piece { Piece, lies_within }
import ./rounding { Figure, Flipped, is_multiple }

pub fn figures_of(point: Point) -> [Figure; 2] {
  [Figure { axis: :across, value: point.across }, Figure { axis: :down, value: point.down }]
}

pub fn round_point(point: Point, step: RoundTo, flipped: Flipped) -> Point {
  [across, down] = figures_of(point)
  Point {
    across: across.rounded(step, flipped),
    down: down.rounded(step, flipped),
    label: point.label,
  }
}

pub fn round_line(line: Line, step: RoundTo, flipped: Flipped) -> Line {
  points = line.measured_points().map(point => round_point(point, step, flipped))
  Line { piece: line.piece, title: line.title, role: line.role, points }
}

pub fn lines_of(piece: Piece) -> List<Line> {
  claim lies_within(result, piece.blank.across, piece.blank.down)
  claim every line in result {
    every point in line.points {
      is_multiple(point.across, piece.round_to) and is_multiple(point.down, piece.round_to)
    }
  }

  // No mark is lost or renumbered, and none moves by a whole step.
  claim result.size == piece.lines.size
  claim every at, line in piece.lines {
    is_near(result[at].points, line.measured_points(), piece.round_to)
  }

  piece.lines.map(line => round_line(line, piece.round_to, piece.flipped))
}

spec fn is_near(listed: [Point], drawn: [Point], step: RoundTo) -> Bool {
  listed.size == drawn.size and every at, point in drawn {
    listed[at].label == point.label
      and -step < listed[at].across - point.across < step
      and -step < listed[at].down - point.down < step
  }
}
