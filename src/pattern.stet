// Flat patterns: the lines to mark on the metal, and the blank that holds them.
import vectors { Vec2, vec2 }
import ./design { PieceId, Sheet }
import ./measure { Mm, RoundTo, to_float, to_mm }
import ./rounding { Figure, Flipped, is_multiple }

// A curve is drawn with this many straight steps from one mark to the next.
const steps_between_marks = 4

// A line's stray is found at the ends of those steps. A curve that bows one way can peak between
// two of them, but by no more than this times what's found.
pub const stray_margin = F64(steps_between_marks) / F64(steps_between_marks - 1)

// The tables list marks and corners. The points between them only make the drawings smooth.
pub type Label = mark(Int) | corner | between

// In a Piece, this is measured from the top left corner of the blank, as seen from outside.
pub data Point { across: Mm, down: Mm, label: Label }

pub fn Point.new(at: Vec2<F64>, label: Label) -> Point {
  Point { across: to_mm(at.x), down: to_mm(at.y), label }
}

pub fn Point.vector(self) -> Vec2<F64> { vec2(to_float(@across), to_float(@down)) }

pub fn Point.figures(self) -> [Figure; 2] {
  [Figure { axis: :across, value: @across }, Figure { axis: :down, value: @down }]
}

pub fn Point.rounded(self, step: RoundTo, flipped: Flipped) -> Point {
  [across, down] = @figures()
  Point { across: across.rounded(step, flipped), down: down.rounded(step, flipped), label: @label }
}

// A guide is scribed, and the others are cut. The upper and lower edges run from left to right.
// A hole has the index of the upright that it's cut for, and an overlap has that of the point where
// its far edge begins.
pub type Role =
  | upper_edge
  | lower_edge
  | seam_edge
  | far_seam_edge
  | guide
  | overlap(far_edge: Size)
  | hole(Size)
  | overlap_hole(Size)

// A seam's marks are at its ends, where the edges have them already.
pub fn Role.is_seam(self) -> Bool { self is :seam_edge | :far_seam_edge | :guide | :overlap(_) }

// As one goes along the line on the page. Every other cut has its metal on the right.
pub fn Role.has_metal_on_left(self) -> Bool { self is :lower_edge | :seam_edge }

pub data Line { piece: PieceId, title: Text, role: Role, points: List<Point> }

pub spec fn Line.has_mark(self, number: Int) -> Bool {
  any point in @points { point.label is :mark(other) and other == number }
}

// Whether the numbers that it brings in are all from `first` up to, but not including, `end`.
pub spec fn Line.is_numbered_within(self, first: Int, end: Int) -> Bool {
  @role.is_seam() or every point in @points { point.label.is_within(first, end) }
}

pub spec fn Label.is_within(self, first: Int, end: Int) -> Bool {
  if self is :mark(number) { first <= number < end }
}

// Follows a curve through `stops`, each of which is a value of its parameter and a label.
pub fn follow(stops: [(F64, Label)], curve: fn(F64) -> Vec2<F64>) -> List<Point> {
  claim every stop in stops {
    any point in result { point.label == stop.1 }
  }

  claim every point in result {
    point.label is :between or any stop in stops { point.label == stop.1 }
  }

  var points = List<Point>()
  for index, (from, label) in stops {
    invariant every stop in stops[..index] {
      any point in points { point.label == stop.1 }
    }

    invariant every point in points {
      point.label is :between or any stop in stops { point.label == stop.1 }
    }

    points.push(Point(curve(from), label))
    prove points[points.size - 1].label == stops[index].1
    (to, _) = stops.get(index + 1) else break
    for step in 1..steps_between_marks {
      invariant every stop in stops[..index + 1] {
        any point in points { point.label == stop.1 }
      }

      invariant every point in points {
        point.label is :between or any stop in stops { point.label == stop.1 }
      }

      points.push(Point(curve(from + (to - from) * F64(step) / F64(steps_between_marks)), :between))
    }
  }

  points
}

pub fn Line.vectors(self) -> List<Vec2<F64>> { @points.map(point => point.vector()) }

// The points that the fitter marks out.
pub fn Line.measured_points(self) -> List<Point> {
  @points.filter(point => point.label is not :between)
}

pub fn Line.rounded(self, step: RoundTo, flipped: Flipped) -> Line {
  points = @measured_points().map(point => point.rounded(step, flipped))
  Line { piece: @piece, title: @title, role: @role, points }
}

// The length that he gets by joining those points with a straightedge.
pub fn Line.marked_length(self) -> F64 {
  marks = @measured_points()
  var length = 0.0
  for index in 1..marks.size {
    length += (marks[index].vector() - marks[index - 1].vector()).length()
  }

  length
}

// How far those straight lines stray from the curve.
pub fn Line.stray(self) -> F64 {
  var stray = 0.0, from = 0
  for to in 1..@points.size {
    if @points[to].label is :between { continue }
    (start, end) = (@points[from].vector(), @points[to].vector())
    for point in @points[from..to] {
      stray = max(stray, distance_to_segment(point.vector(), start, end))
    }

    from = to
  }

  stray
}

pub fn distance_to_segment(point: Vec2<F64>, start: Vec2<F64>, end: Vec2<F64>) -> F64 {
  if start == end { return (point - start).length() }
  along = (point - start).dot(end - start) / (end - start).length_squared()
  (point - start.mix(end, along.clamp(0.0, 1.0))).length()
}

// The rectangle that a piece is cut from.
pub data Blank { across: Mm, down: Mm }

pub spec fn lies_within(lines: [Line], across: Mm, down: Mm) -> Bool {
  every line in lines {
    every point in line.points { 0 <= point.across <= across and 0 <= point.down <= down }
  }
}

pub type Piece {
  pub readonly id: PieceId,
  pub readonly name: Text,
  pub readonly lines: List<Line>,
  pub readonly blank: Blank,
  pub readonly round_to: RoundTo,
  pub readonly flipped: Flipped = Map(),  // What its tables don't round to the nearest multiple.
}
  claim lies_within(@lines, @blank.across, @blank.down)
  claim @blank.across >= 0 and @blank.down >= 0
  claim is_multiple(@blank.across, @round_to) and is_multiple(@blank.down, @round_to)

// Moves the lines into the smallest blank that holds them, and whose sides are multiples of
// `round_to`. It doesn't rotate them.
pub fn Piece.new(id: PieceId, name: Str, lines: [Line], round_to: RoundTo = 0.01) -> Piece {
  points = lines.flat_map(line => line.points)
  left = points.map(point => point.across).min() else panic("a piece has an outline")
  top = points.map(point => point.down).min() else panic("a piece has an outline")
  moved = lines.map(line => line.measured_from(left, top))
  Piece { id, name, blank: blank_for(moved, round_to), lines: moved, round_to }
}

pub fn Piece.flip(edit self, take figures: Flipped) { @flipped = figures }

// Writes one of the piece's rounded figures.
pub fn Piece.text(self, figure: Mm) -> Text { rounding.text(figure, @round_to) }

pub fn Piece.blank_size(self) -> Text { "{@text(@blank.across)} x {@text(@blank.down)}" }

fn Line.measured_from(self, left: Mm, top: Mm) -> Line {
  points =
    @points.map(point => Point { ..point, across: point.across - left, down: point.down - top })
  Line { ..self, points }
}

fn blank_for(lines: [Line], round_to: RoundTo) -> Blank {
  claim is_multiple(result.across, round_to) and is_multiple(result.down, round_to)
  claim every line in lines {
    every point in line.points { point.across <= result.across and point.down <= result.down }
  }

  points = lines.flat_map(line => line.points)
  right = points.map(point => point.across).max() else panic("a piece has an outline")
  bottom = points.map(point => point.down).max() else panic("a piece has an outline")
  Blank { across: rounding.up(right, round_to), down: rounding.up(bottom, round_to) }
}

// The lines as the tables give them: just the points that are marked out, and those rounded.
pub fn Piece.listed_lines(self) -> List<Line> {
  claim lies_within(result, @blank.across, @blank.down)
  claim every line in result {
    every point in line.points {
      is_multiple(point.across, @round_to) and is_multiple(point.down, @round_to)
    }
  }

  // No mark is lost or renumbered, and none moves by a whole step.
  claim result.size == @lines.size
  claim every at, line in @lines {
    is_near(result[at].points, line.measured_points(), @round_to)
  }

  @lines.map(line => line.rounded(@round_to, @flipped))
}

spec fn is_near(listed: [Point], drawn: [Point], step: RoundTo) -> Bool {
  listed.size == drawn.size and every at, point in drawn {
    listed[at].label == point.label
      and -step < listed[at].across - point.across < step
      and -step < listed[at].down - point.down < step
  }
}

// A blank may lie along the sheet or across it.
pub fn Piece.fits(self, sheet: Sheet) -> Bool {
  // If it's said to fit, no part of any line runs off the metal.
  claim if result {
    lies_within(@lines, sheet.length, sheet.width) or lies_within(@lines, sheet.width, sheet.length)
  }

  claim if @blank.across <= sheet.length and @blank.down <= sheet.width { result }
  claim if @blank.across <= sheet.width and @blank.down <= sheet.length { result }

  max(@blank.across, @blank.down) <= max(sheet.length, sheet.width)
    and min(@blank.across, @blank.down) <= min(sheet.length, sheet.width)
}
