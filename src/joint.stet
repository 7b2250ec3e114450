// Where two edges meet, and how many marks they need to agree.
import math { tau }
import vectors { Vec2 }
import ./design { Part, PieceId }
import ./edges { Edge }
import ./measure { Mm, Tolerance, to_float, to_mm }
import ./overlap { Outline }
import ./pattern { Label, Line, Point }

// Each is a multiple of 12, so that there are marks on the quarters.
const divisions = [12, 24, 36, 48, 72, 96, 144, 240, 360, 720, 1440, 2880]

// Two marks that are closer than this, in radians, differ only by rounding.
pub const same_mark = 1e-9

// An overlap has a point at least every 15 degrees.
const fewest_lap_divisions = 24

pub data Joint {
  part: Part,            // The one whose edge is first in `lengths`.
  edges: (Edge, Edge?),  // An end of the boiler has only one, which is compared with its girth.
  title: Text,
  marks: Text,        // Their numbers, as the tables show them.
  lengths: (Mm, Mm),  // Of each edge, measured on its own pattern from mark to mark.
  stray: Mm,          // The most that a straight line between two marks leaves the curve.
}

pub spec fn Joint.joins(self, one: Edge, other: Edge) -> Bool {
  @edges.0 == one and @edges.1 == other
}

pub fn Joint.sides(self) -> List<Edge> {
  if @edges.1 is some(other) { [@edges.0, other] } else { [@edges.0] }
}

// Takes its lengths from the finished pieces, as edges.stet measures them.
pub fn Joint.measured(self, lengths: Map<Edge, F64>) -> Joint {
  claim result.edges == @edges
  claim if @edges.1 is some(other) {
    lengths.get(@edges.0) is some(length)
      and result.lengths.0 == to_mm(length)
      and lengths.get(other) is some(other_length)
      and result.lengths.1 == to_mm(other_length)
  }

  (one, other) = @edges
  other_length = if other is some(edge) { length_of(edge, lengths) } else { @lengths.1 }
  Joint { ..self, lengths: (length_of(one, lengths), other_length) }
}

fn length_of(edge: Edge, lengths: Map<Edge, F64>) -> Mm {
  to_mm(lengths.get(edge) else panic("a joint's edges are on the pieces"))
}

pub fn Joint.difference(self) -> Mm { (@lengths.0 - @lengths.1).abs() }

pub fn Joint.agrees(self, tolerance: Tolerance) -> Bool {
  claim result == (-tolerance <= @lengths.0 - @lengths.1 <= tolerance and @stray <= tolerance)

  @difference() <= tolerance and @stray <= tolerance
}

// A joint, the lines that it puts on the patterns, and how many new numbers its marks take.
pub data Layout { joint: Joint, lines: List<Line>, mark_count: Size }

pub spec fn Layout.is_numbered_from(self, first: Int) -> Bool {
  every line in @lines { line.is_numbered_within(first, first + @mark_count) }
}

// Divides a joint more and more finely, until its edges agree and its marks surely follow the
// curve. Failing that, this returns the finest attempt, which the jacket reports as a fault if it
// disagrees.
pub fn refine(tolerance: Tolerance, lay_out: fn(Size) -> Layout) -> Layout {
  var layout = lay_out(divisions[0])
  for count in divisions[1..] {
    possible_stray = to_float(layout.joint.stray) * pattern.stray_margin
    if layout.joint.agrees(tolerance) and possible_stray <= to_float(tolerance) { break }
    layout = lay_out(count)
  }

  layout
}

pub fn worst_stray(lines: [Line]) -> Mm {
  lines.map(line => to_mm(line.stray())).max() else panic("a joint has an edge")
}

// Carries an edge on past its seam line, which is `span` radians round, by `lap` to the far side of
// the overlap. Its points are as close as `count` to a turn, and there's one at each of the edge's
// `bends` on the way.
pub fn lap_curve(
  span: F64,
  lap: F64,
  count: Size,
  bends: [F64],
  edge: fn(F64) -> Vec2<F64>,
) -> List<Point> {
  widest_span = tau / F64(max(count, fewest_lap_divisions))
  spans = (lap / widest_span).ceil().to_int() else panic("an overlap is less than a turn")
  rounds = List.filled_by(spans + 1, index => lap * F64(index) / F64(spans))
    + bends.filter(round => same_mark < round < lap - same_mark)
  pattern.follow(rounds.sorted_by(round => round).map(round => (span + round, Label.corner)), edge)
}

// The straight sides of a piece: the edge where it starts, and the line where it ends.
pub data Seam { piece: PieceId, start: List<Point>, end: List<Point> }

fn Seam.edge(self) -> Line {
  Line { piece: @piece, title: "Seam edge", role: :seam_edge, points: @start }
}

// The line meets the edge of `next`, which is this same piece if it goes right round.
pub fn Seam.lay_out(self, next: Seam, overlap: Outline?, name: Str, new_marks: Size) -> Layout {
  claim result.joint.joins(:seam_start(next.piece), :seam_end(@piece))
  claim result.mark_count == new_marks and every line in result.lines { line.role.is_seam() }

  piece = @piece
  end = if overlap is none {
    Line { piece, title: "Far seam edge", role: :far_seam_edge, points: @end }
  } else {
    Line { piece, title: "Seam line", role: :guide, points: @end }
  }

  var lines: List<Line> = [@edge(), end]
  if overlap is some(outline) { lines.push(outline.line(piece)) }

  numbers = @end.filter_map(point => if point.label is :mark(number) { "{number}" } else { none })
  joint = Joint {
    part: piece.part,
    edges: (:seam_start(next.piece), :seam_end(piece)),
    title: "{name} seam",
    marks: numbers.join(", "),
    lengths: (to_mm(next.edge().marked_length()), to_mm(end.marked_length())),
    stray: worst_stray(lines),
  }

  Layout { joint, lines, mark_count: new_marks }
}
