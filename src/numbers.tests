// Where the numbers are printed on the templates, as they're read back from the drawing.
import math { tau }
import vectors { Vec2, vec2 }
import ./boiler { barrel, hilly, hilly_in_panels, mm, sample_with }
import ./course
import ./design { Design, Lie, Section, Taper, Upright }
import ./jacket { Jacket }
import ./measure { Bearing, Degrees, PanelCount, to_float }
import ./pattern { Line }
import ./piece { Piece }
import ./templates { Printed, read_numbers }
import ./wrap

// In the widest of the usual sans-serif fonts, as a share of the font's size.
const digit_width = 0.64

fn Printed.half(self) -> Vec2<F64> {
  vec2(F64("{@number}".size) * digit_width, 1.0) * (@size / 2.0)
}

fn Printed.corners(self) -> List<Vec2<F64>> {
  [vec2(-1.0, -1.0), vec2(1.0, -1.0), vec2(1.0, 1.0), vec2(-1.0, 1.0)].map(
    side => @middle + @half().times(side)
  )
}

fn Printed.is_on_blank(self, piece: Piece) -> Bool {
  (across, down) = (to_float(piece.blank.across), to_float(piece.blank.down))
  @corners().all(corner => 0.0 <= corner.x <= across and 0.0 <= corner.y <= down)
}

fn Printed.covers(self, other: Printed) -> Bool {
  (apart, least) = ((@middle - other.middle).abs(), @half() + other.half())
  apart.x < least.x and apart.y < least.y
}

fn Printed.is_by_own_mark(self, all: [Printed]) -> Bool {
  own = (@middle - @mark).length()
  all.all(other => other.number == @number or (@middle - other.mark).length() > own)
}

fn encloses(outline: [Vec2<F64>], at: Vec2<F64>) -> Bool {
  var is_inside = false
  for index, from in outline {
    to = outline[(index + 1) % outline.size]
    if (from.y > at.y) != (to.y > at.y)
        and from.mix(to, (at.y - from.y) / (to.y - from.y)).x > at.x {
      is_inside = not is_inside
    }
  }

  is_inside
}

fn path(piece: Piece, titles: [Str]) -> List<Vec2<F64>> {
  piece.lines.filter(line => titles.has(line.title)).flat_map(line => line.vectors())
}

// Where a point of a section's pattern is once it's rolled, as seen from above, or none if it's
// underneath. It searches for the straight line along the panel that the point is on.
fn in_plan(jacket: Jacket, piece: Piece, at: Vec2<F64>) -> Vec2<F64>? {
  :section(index) = piece.id.part else return none
  panel = course.courses_of(jacket.design)[index].panels[piece.id.panel]
  (front, rear) = (panel.shell.front, panel.shell.rear)
  flat = at - path(piece, ["Front edge"])[0] + panel.unroll(front, 0.0)
  var low = 0.0, high = wrap.to_radians(panel.wrap.end())
  for _ in 0..30 {
    round = (low + high) / 2.0
    start = panel.unroll(front, round)
    if (flat - start).cross(panel.unroll(rear, round) - start) > 0.0 {
      low = round
    } else {
      high = round
    }
  }

  (start, end) = (panel.unroll(front, low), panel.unroll(rear, low))
  x = front + (rear - front) * (flat - start).length() / (end - start).length()
  angle = wrap.to_radians(panel.wrap.seam) + low
  if angle.cos() > 0.0 { vec2(x, boiler.on_boiler(jacket.design, x, angle).y) } else { none }
}

// Whether there's still metal here when the piece has been cut out.
fn is_kept(jacket: Jacket, piece: Piece, at: Vec2<F64>) -> Bool {
  outline = path(piece, ["Front edge", "Top edge"])
    + path(piece, ["Overlap"])
    + path(piece, ["Rear edge", "Foot"]).reversed()
  if not encloses(outline, at) { return false }
  spot = in_plan(jacket, piece, at) else return true
  jacket.pieces.all(other => {
    :upright(index) = other.id.part else return true
    hole = jacket.design.uprights[index]
    (spot - vec2(to_float(hole.position), to_float(hole.offset))).length()
      > to_float(hole.diameter) / 2.0
  })
}

fn ring_of(center: Vec2<F64>, radius: F64) -> List<Vec2<F64>> {
  List.filled_by(
    12,
    at => center + vec2((F64(at) * tau / 12.0).cos(), (F64(at) * tau / 12.0).sin()) * radius,
  )
}

// Whether the mark is beside a patch of kept metal that's about 8 mm wide.
fn has_metal_beside(jacket: Jacket, piece: Piece, mark: Vec2<F64>) -> Bool {
  ring_of(mark, 4.0).any(center => ring_of(center, 3.8).all(at => is_kept(jacket, piece, at)))
}

fn Printed.is_crowded(self, all: [Printed]) -> Bool {
  all.any(other => other.number != @number and (other.mark - @mark).length() < 4.0)
}

// Each number that misleads, and how.
fn complaints(design: Design) -> List<Text> {
  jacket = Jacket(design)
  var found = List<Text>()
  for index, all in read_numbers(jacket) {
    piece = jacket.pieces[index]
    for at, printed in all {
      name = "{piece.name}'s {printed.number}"
      if printed.size < 1.0 { found.push("{name} is too small to read") }
      if not printed.is_on_blank(piece) { found.push("{name} is off its blank") }
      if printed.is_crowded(all) { continue }
      if not printed.is_by_own_mark(all) { found.push("{name} is by another mark") }
      for other_at, other in all {
        if other_at != at and printed.covers(other) { found.push("{name} is under {other.number}") }
      }

      if not printed.corners().all(corner => is_kept(jacket, piece, corner))
          and has_metal_beside(jacket, piece, printed.mark) {
        found.push("{name} is on the waste")
      }
    }
  }

  found
}

test "where the dome bites into a ring, no numbers change places or are printed over each other" {
  expect complaints(sample_with(each(840, 1070))).is_empty()
}

test "where it bites into a ring or a seam, no number is off the blank" {
  cases: [(Design, List<Int>); 2] = [
    (sample_with(850), [65, 66, 106, 107]),
    (sample_with(550, 20), [70, 71, 83]),
  ]
  (design, wanted) = cases[each(0, 1)]
  jacket = Jacket(design)
  printed = read_numbers(jacket)[0]
  expect wanted.all(number => printed.any(other => other.number == number))
  expect printed.filter(one => not one.is_on_blank(jacket.pieces[0])).map(one => one.number) == []
}

test "every number can be read by its own mark, wherever the sample's dome and seams are" (
  position: u8,
  seams: [u8; 2],
  panels: PanelCount,
) {
  set_time_limit(120s)
  var design = sample_with(mm(800 + Int(position) * 3 / 2))
  for index, seam in seams {
    design.sections[index].seam = Degrees.units((Int(seam) % 81 - 40).floor_mod(360) * 100)
    design.sections[index].panels = each(1, panels)
  }

  expect complaints(design).is_empty()
}

test "and on any boiler that has holes all over it" (seed: u64) {
  set_time_limit(120s)
  expect complaints(each(hilly(seed), hilly_in_panels(seed))).is_empty()
}

test "and at a fine tolerance, where the numbers are long and close together" {
  design = Design { ..sample_with(each(550, 845, 1070), 20), tolerance: 0.05 }
  expect complaints(design).is_empty()
}

test "a number stays on kept metal even if another hole's edge passes close by its mark" {
  expect complaints(hilly(24992)).is_empty()
}

test "on a narrow band, the front edge's numbers aren't printed by the rear edge" {
  for printed in read_numbers(Jacket(barrel(length: 20)))[0] {
    expect (printed.middle.y - printed.mark.y).abs() < 10.0
  }
}

fn distance_to(line: Line, at: Vec2<F64>) -> F64 {
  var nearest = F64.infinity()
  for index in 1..line.points.size {
    (start, end) = (line.points[index - 1].vector(), line.points[index].vector())
    nearest = min(nearest, pattern.distance_to_segment(at, start, end))
  }

  nearest
}

// A hole's edge is one cut, though it's drawn as two lines where it runs on into the overlap.
fn is_one_cut(line: Line, other: Line) -> Bool {
  line == other or match (line.role, other.role) {
    (:hole(_), :overlap_hole(_)) | (:overlap_hole(_), :hole(_)) => {
      line.points.first() == other.points.last() or line.points.last() == other.points.first()
    }
    else => false
  }
}

// A band, a step and a barrel, with a short pipe near its edge and another near that.
fn check_strips(widths: [u8; 5], growth: i8, lie: Lie, seam: Bearing, panels: PanelCount) {
  [band, step, land, gap, height] =
    widths.map(width => mm(8 + width % 40)) else panic("there are five")
  taper = Taper { rear_diameter: mm(640 + growth / 4), lie }
  pipe = Upright { kind: :pipe, position: band + step + land + 100, diameter: 200, height }
  jacket = Jacket(Design {
    ..barrel(),
    sections: [
      Section { length: band, seam, panels },
      Section { length: step, panels, taper },
      Section { length: 600, panels },
    ],
    uprights: [pipe, Upright { ..pipe, position: pipe.position + 200 + gap }],
  })

  expect jacket.pieces.size == 3 * panels + 2
  numbers = read_numbers(jacket)
  for index, piece in jacket.pieces {
    marked = piece.lines.filter(line => not line.role.is_seam())
    for printed in numbers[index] {
      nearest =
        marked.min_by(line => distance_to(line, printed.middle)) else panic("a piece has edges")
      expect marked.any(
        line => is_one_cut(line, nearest) and distance_to(line, printed.mark) < 0.01
      )
    }
  }
}

test "on any strip from 8 mm wide, the line nearest to a number is the one that it marks" (
  widths: [u8; 5],
  growth: i8,
  lie: Lie,
  seam: Bearing,
  count: PanelCount,
) {
  check_strips(widths, growth, lie, seam, each(1, count))
}

test "so it is where two marks crowd each other in a slanting corner" {
  check_strips([0; 5], 32, :flat_top, 0.07, 10)
}

test "numbers are full size where there's room, even where a hole bites into an edge" {
  jacket = Jacket(sample_with(each(550, 1000)))
  for template in read_numbers(jacket)[..2] {
    for printed in template { expect (printed.middle - printed.mark).length() > 10.0 }
  }
}
