// Where each mark's tick and number go on a template. A number has its usual place beside its tick,
// and moves or shrinks only if it would mislead there.
import math { tau }
import vectors { Vec2, vec2 }
import ./bounds { Bounds, Index }
import ./measure { Tolerance, to_float }
import ./metal { Metal, Patch, Step }
import ./pattern { Line }
import ./piece { Piece }

// A number's size is its height, in millimeters.
const largest_number = 8.0
const smallest_number = 1.0

// A line's marks are this many sizes apart on average, unless its numbers would then be too large.
const spacing_per_size = 3.0

// These are in sizes too. A number's usual place is beyond the tip of its tick. It steps back from
// there if the last number on its line is within the crowding distance.
const tick_length = 0.6
const usual_distance = 1.7
const crowding_distance = 1.8
const step_back = 1.8

// Half of a narrower strip has no room for a number, which may then be by the line across it.
const narrowest_strip = 4.0

// Half a digit's width in a wide sans-serif font, and the gap that keeps two numbers from reading
// as one. Both are shares of a number's size.
const half_digit = 0.32
const gap = 0.25

// Places are printed to a hundredth, which mustn't decide anything.
const margin = 0.03

// What's tried for a number that has to move: each of these distances from its mark, in sizes, all
// the way round. The smallest numbers may go further, to get out of a crowd.
const distances: List<F64> = [usual_distance, 1.3, 2.2, 0.9, 2.8, 3.5]
const further_distances: List<F64> = [4.3, 5.1, 6.0, 7.0, 8.0]
const directions = 24
const shrinkage = 0.8

// How many whole sizes from its mark a number's middle can be, in its usual place or in any that's
// tried, and how many if it's one of the smallest. At a line's end, the usual place is a size
// along.
const furthest = ceiling_of(distances + [vec2(usual_distance + step_back, 1.0).length()])
const furthest_if_smallest = ceiling_of(further_distances)

// This keeps a number on its own half of a strip.
const room_per_size = 2.0 * furthest

// A number is plainly its own mark's if every other is this many times as far away.
const plainly_nearer = 1.2

fn ceiling_of(lengths: [F64]) -> F64 {
  (lengths.max_by(length => length) else panic("there's a distance to try")).ceil()
}

// Where a number's middle is, and how high it is.
pub data Spot { middle: Vec2<F64>, size: F64 }

pub data Mark {
  number: Int,
  line: Size,  // An index of the piece's lines.
  at: Vec2<F64>,
  tip: Vec2<F64>,        // The other end of its tick.
  unit_half: Vec2<F64>,  // Half of what its number covers, at a size of 1.
  spot: Spot,
}

// What its number would take up at this spot, with half a gap round it.
fn Mark.room_at(self, spot: Spot) -> Bounds {
  bounds.around(spot.middle, @unit_half.map(side => side + gap / 2.0) * spot.size)
}

// No part of its number can be further than this from the mark, wherever that's moved to.
fn Mark.reach(self) -> F64 {
  to_middle = max(@spot.size * furthest, smallest_number * furthest_if_smallest)
  to_middle + (@unit_half * @spot.size).length() + @spot.size * gap
}

// Every mark on the piece, in the order of its lines.
pub fn marks_of(piece: Piece, tolerance: Tolerance) -> List<Mark> {
  var template = Template(piece, tolerance)
  misplaced = List.filled_by(template.marks.size, at => at).filter(at => template.is_misplaced(at))
  for at in misplaced { template.spots[at] = none }

  // Each gets a small place before any gets a large one, so that none is crowded out.
  for at in misplaced { template.move(at, smallest_number) }
  for at in misplaced {
    usual_size = template.marks[at].spot.size
    if usual_size > smallest_number { template.move(at, usual_size) }
  }

  List.filled_by(template.marks.size, at => {
    spot = template.spots[at] else panic("every number has been given a place")
    Mark { ..template.marks[at], spot }
  })
}

// A number's usual place is on the metal that's kept, so that it's still there after cutting. It
// shrinks to stay nearer to its own line than to any that this one doesn't run into.
fn usual_marks(line: Line, which: Size, metal: Metal, is_apart: [Bool]) -> List<Mark> {
  spacing = line.marked_length() / F64(line.measured_points().size - 1)
  full_size = min(spacing / spacing_per_size, largest_number)
  last = line.points.size - 1
  is_closed = line.points[0] == line.points[last]
  var marks = List<Mark>()
  for index, point in line.points {
    :mark(number) = point.label else continue
    if is_closed and index == last { break }

    at = point.vector()
    room = metal.steps_near(at, full_size * room_per_size)
        .filter_map(step => if is_apart[step.line] { step.distance(at) } else { none })
        .min()
      else F64.infinity()
    size = min(full_size, max(room / room_per_size, smallest_number))
    before = line.points[if index > 0 { index - 1 } else if is_closed { last - 1 } else { 0 }]
    after = line.points[min(index + 1, last)]
    along = (after.vector() - before.vector()).normalize_or_zero() * size
    inward = along.perpendicular() * if line.role.has_metal_on_left() { -1.0 } else { 1.0 }

    // A number moves in from the end of a line, and further back if it would crowd the last one.
    var middle = at + inward * usual_distance
    if index == 0 and not is_closed { middle += along }
    if index == last { middle -= along }
    if marks.last() is some(other)
        and (middle - other.spot.middle).length() < size * crowding_distance {
      middle += inward * step_back
    }

    spot = Spot { middle, size: max(size, smallest_number) }
    unit_half = vec2(F64("{number}".size) * half_digit, 0.5)
    marks.push(Mark { number, line: which, at, tip: at + inward * tick_length, unit_half, spot })
  }

  marks
}

// Whether they're two numbered lines, and neither runs into the other, as a hole does an edge.
fn are_apart(line: Line, other: Line, tolerance: Tolerance) -> Bool {
  other != line
    and not line.role.is_seam()
    and not other.role.is_seam()
    and not ends_on(line, other, tolerance)
    and not ends_on(other, line, tolerance)
}

fn ends_on(hole: Line, other: Line, tolerance: Tolerance) -> Bool {
  ends = [hole.points[0], hole.points[hole.points.size - 1]]
  hole.role is :hole(_) | :overlap_hole(_)
    and ends[0] != ends[1]
    and ends.any(end => distance_to_path(end.vector(), other.vectors()) <= to_float(tolerance))
}

fn distance_to_path(at: Vec2<F64>, path: [Vec2<F64>]) -> F64 {
  var nearest = F64.infinity()
  for index in 1..path.size {
    nearest = min(nearest, pattern.distance_to_segment(at, path[index - 1], path[index]))
  }

  nearest
}

type Template {
  blank: Vec2<F64>,  // Before it's rounded up, so that Round to moves no number.
  metal: Metal,
  is_apart: List<List<Bool>>,  // For each two lines.
  marks: List<Mark>,           // Each with its usual spot.
  reaches: Index,              // Where each one's number could be.
  spots: List<Spot?>,          // Where it is now, or none while it waits for a place.
}

fn Template.new(piece: Piece, tolerance: Tolerance) -> Template {
  metal = Metal(piece)
  is_apart = piece.lines.map(line => piece.lines.map(other => are_apart(line, other, tolerance)))
  var marks = List<Mark>(), blank = Vec2.zero<F64>()
  for which, line in piece.lines {
    for point in line.points { blank = blank.max(point.vector()) }
    if not line.role.is_seam() {
      marks.append(usual_marks(line, which, metal, is_apart[which]))
    }
  }

  Template {
    blank,
    reaches: Index(marks.map(mark => bounds.square(mark.at, mark.reach()))),
    spots: marks.map(mark => some(mark.spot)),
    metal,
    is_apart,
    marks,
  }
}

fn Template.is_misplaced(self, at: Size) -> Bool {
  (site, spot) = (@site(at), @marks[at].spot)
  site.confusion(spot) != no_confusion or not site.patch.is_kept(site.area(spot))
}

// Moves a number to its best spot that's no larger than `size`.
fn Template.move(edit self, at: Size, size: F64) { @spots[at] = @site(at).best_spot(size) }

// All that's near enough to one mark to bear on where its number goes.
type Site {
  mark: Mark,
  blank: Vec2<F64>,
  patch: Patch,
  apart: List<Step>,      // Of lines that are apart from its own.
  neighbors: List<Mark>,  // This one included.
  taken: List<Bounds>,    // By the other numbers.
}

fn Template.site(self, at: Size) -> Site {
  mark = @marks[at]
  near = @reaches.find(bounds.square(mark.at, mark.reach() * 2.0))
  patch = @metal.patch(mark.at, mark.reach())
  Site {
    mark,
    blank: @blank,
    apart: patch.steps.filter(step => {
      @is_apart[mark.line][step.line] and step.distance(mark.at) >= narrowest_strip
    }),
    patch,
    neighbors: near.map(other => @marks[other]),
    taken: near.filter_map(other => {
      if other != at and @spots[other] is some(spot) { @marks[other].room_at(spot) } else { none }
    }),
  }
}

fn Site.area(self, spot: Spot) -> Bounds {
  bounds.around(spot.middle, (@mark.unit_half * spot.size).map(side => side + margin))
}

// The ways that a number can mislead, worst first, which is how two of these are compared.
data Confusion {
  distance_off_blank: F64 = 0.0,
  numbers_covered: Int = 0,
  is_by_other_line: Bool = false,  // One that's apart from its own.
  is_by_other_mark: Bool = false,
}

// All that counts against a spot, worst first again.
data Drawbacks { confusion: Confusion, is_on_waste: Bool = false, is_untidy: Bool = false }

Confusion is Ordered
Drawbacks is Ordered

const no_confusion = Confusion {}
const no_drawbacks = Drawbacks { confusion: no_confusion }

fn Site.confusion(self, spot: Spot) -> Confusion {
  (area, room) = (@area(spot), @mark.room_at(spot))
  beyond = (-area.low).max(area.high - @blank)
  distance = (spot.middle - @mark.at).length() + margin
  Confusion {
    distance_off_blank: max(max(beyond.x, beyond.y) - margin / 2.0, 0.0),
    numbers_covered: @taken.count(other => other.overlaps(room)),
    is_by_other_line: @apart.any(step => step.distance(spot.middle) <= distance),
    is_by_other_mark: @has_rival(spot, distance),
  }
}

// Whether a mark with another number is this near to the spot.
fn Site.has_rival(self, spot: Spot, distance: F64) -> Bool {
  @neighbors.any(other => {
    other.number != @mark.number
      and (other.at - spot.middle).length_squared() <= distance * distance
  })
}

// Whether it's only just by its own mark, or has a tick or a line through it.
fn Site.is_untidy(self, spot: Spot) -> Bool {
  area = @area(spot)
  @has_rival(spot, (spot.middle - @mark.at).length() * plainly_nearer)
    or @neighbors.any(other => area.is_crossed_by(other.at, other.tip))
    or @patch.steps.any(step => area.is_crossed_by(step.start, step.end))
}

// Of the spots with the least drawbacks, this is the largest, and the most like the usual one.
fn Site.best_spot(self, largest: F64) -> Spot {
  var best = @mark.spot, size = largest
  var least = Drawbacks { confusion: Confusion { distance_off_blank: F64.infinity() } }
  loop {
    for spot in @spots_to_try(size) {
      // The slower questions are asked only of a spot that could still be the best.
      var drawbacks = Drawbacks { confusion: @confusion(spot) }
      if drawbacks >= least { continue }
      drawbacks.is_untidy = @is_untidy(spot)
      if drawbacks >= least { continue }
      drawbacks.is_on_waste = not @patch.is_kept(@area(spot))
      if drawbacks == no_drawbacks { return spot }
      if drawbacks < least { (best, least) = (spot, drawbacks) }
    }

    if size == smallest_number { return best }
    size = max(size * shrinkage, smallest_number)
  }
}

// They fan out from the tick. Each is brought onto the blank, or to its middle if that's too small.
fn Site.spots_to_try(self, size: F64) -> List<Spot> {
  inward = (@mark.tip - @mark.at).normalize() else vec2(0.0, 1.0)
  low = (@mark.unit_half * size).map(side => side + margin).min(@blank * 0.5)
  var spots = List<Spot>()
  for distance in if size == smallest_number { distances + further_distances } else { distances } {
    for index in 0..directions {
      steps = if index % 2 == 0 { -index / 2 } else { (index + 1) / 2 }
      angle = tau * F64(steps) / F64(directions)
      middle = @mark.at + inward.rotate(vec2(angle.cos(), angle.sin())) * (distance * size)
      spots.push(Spot { middle: middle.max(low).min(@blank - low), size })
    }
  }

  spots
}
