// Flat patterns: the lines and curves to mark on the metal.
import vectors { Vec2, vec2 }
import ./design { PieceId }
import ./measure { Mm, to_float, to_mm }

// A curve is drawn with this many straight steps from one mark to the next.
const steps_between_marks = 4

// A line's stray is found at the ends of those steps. A curve that bows one way can peak between
// two of them, but by no more than this times what's found.
pub const stray_margin = F64(steps_between_marks) / F64(steps_between_marks - 1)

// The tables list marks and corners. The points between them only make the drawings smooth.
pub type Label = mark(Int) | corner | between

// In a Piece, this is measured from the top left corner of the blank, as seen from outside.
pub data Point { across: Mm, down: Mm, label: Label }

pub fn Point.new(at: Vec2<F64>, label: Label) -> Point {
  Point { across: to_mm(at.x), down: to_mm(at.y), label }
}

pub fn Point.vector(self) -> Vec2<F64> { vec2(to_float(@across), to_float(@down)) }

// A guide is scribed, and the others are cut. The upper and lower edges run from left to right.
// A hole has the index of the upright that it's cut for, and an overlap has that of the point where
// its far edge begins.
pub type Role =
  | upper_edge
  | lower_edge
  | seam_edge
  | far_seam_edge
  | guide
  | overlap(far_edge: Size)
  | hole(Size)
  | overlap_hole(Size)

// A seam's marks are at its ends, where the edges have them already.
pub fn Role.is_seam(self) -> Bool { self is :seam_edge | :far_seam_edge | :guide | :overlap(_) }

// As one goes along the line on the page. Every other cut has its metal on the right.
pub fn Role.has_metal_on_left(self) -> Bool { self is :lower_edge | :seam_edge }

pub data Line { piece: PieceId, title: Text, role: Role, points: List<Point> }

pub spec fn Line.has_mark(self, number: Int) -> Bool {
  any point in @points { point.label is :mark(other) and other == number }
}

// Whether the numbers that it brings in are all from `first` up to, but not including, `end`.
pub spec fn Line.is_numbered_within(self, first: Int, end: Int) -> Bool {
  @role.is_seam() or every point in @points { point.label.is_within(first, end) }
}

pub spec fn Label.is_within(self, first: Int, end: Int) -> Bool {
  if self is :mark(number) { first <= number < end }
}

// Follows a curve through `stops`, each of which is a value of its parameter and a label.
pub fn follow(stops: [(F64, Label)], curve: fn(F64) -> Vec2<F64>) -> List<Point> {
  claim every stop in stops {
    any point in result { point.label == stop.1 }
  }

  claim every point in result {
    point.label is :between or any stop in stops { point.label == stop.1 }
  }

  var points = List<Point>()
  for index, (from, label) in stops {
    invariant every stop in stops[..index] {
      any point in points { point.label == stop.1 }
    }

    invariant every point in points {
      point.label is :between or any stop in stops { point.label == stop.1 }
    }

    points.push(Point(curve(from), label))
    prove points[points.size - 1].label == stops[index].1
    (to, _) = stops.get(index + 1) else break
    for step in 1..steps_between_marks {
      invariant every stop in stops[..index + 1] {
        any point in points { point.label == stop.1 }
      }

      invariant every point in points {
        point.label is :between or any stop in stops { point.label == stop.1 }
      }

      points.push(Point(curve(from + (to - from) * F64(step) / F64(steps_between_marks)), :between))
    }
  }

  points
}

pub fn Line.vectors(self) -> List<Vec2<F64>> { @points.map(point => point.vector()) }

// The points that the fitter marks out.
pub fn Line.measured_points(self) -> List<Point> {
  @points.filter(point => point.label is not :between)
}

// The length that he gets by joining those points with a straightedge.
pub fn Line.marked_length(self) -> F64 {
  marks = @measured_points()
  var length = 0.0
  for index in 1..marks.size {
    length += (marks[index].vector() - marks[index - 1].vector()).length()
  }

  length
}

// How far those straight lines stray from the curve.
pub fn Line.stray(self) -> F64 {
  var stray = 0.0, from = 0
  for to in 1..@points.size {
    if @points[to].label is :between { continue }
    (start, end) = (@points[from].vector(), @points[to].vector())
    for point in @points[from..to] {
      stray = max(stray, distance_to_segment(point.vector(), start, end))
    }

    from = to
  }

  stray
}

pub fn distance_to_segment(point: Vec2<F64>, start: Vec2<F64>, end: Vec2<F64>) -> F64 {
  if start == end { return (point - start).length() }
  along = (point - start).dot(end - start) / (end - start).length_squared()
  (point - start.mix(end, along.clamp(0.0, 1.0))).length()
}
