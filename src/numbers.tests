// Reads the numbers on the templates from the drawing's text, as the fitter sees them.
import math { tau }
import vectors { Vec2, vec2 }
import ./boiler { hilly, hilly_in_panels, mm, sample_with }
import ./course
import ./design { Design }
import ./jacket { Jacket }
import ./measure { Degrees, PanelCount, to_float }
import ./pattern { Piece }
import ./svg
import ./wrap

// In the widest of the usual sans-serif fonts, as a share of the font's size.
const digit_width = 0.64

data Printed { number: Int, mark: Vec2<F64>, middle: Vec2<F64>, size: F64 }

fn Printed.half(self) -> Vec2<F64> {
  vec2(F64("{@number}".size) * digit_width, 1.0) * (@size / 2.0)
}

fn Printed.corners(self) -> List<Vec2<F64>> {
  [vec2(-1.0, -1.0), vec2(1.0, -1.0), vec2(1.0, 1.0), vec2(-1.0, 1.0)].map(
    side => @middle + @half().times(side)
  )
}

fn figure(text: Str, before: Str, after: Str) -> F64 {
  (_, some(rest)) = text.cut_text(before) else panic("no {before} in {text}")
  rest.cut_text(after).0.to_float() else panic("no number after {before} in {text}")
}

// The numbers on each template.
fn read_numbers(jacket: Jacket) -> List<List<Printed>> {
  svg.draw(jacket).split_text("<g transform=").list()[2..].map(group => {
    group.split_text("<path d=").list()[1..].map(mark => {
      size = figure(mark, "font-size='", "'")
      Printed {
        number: figure(mark, "fill='blue'>", "<").to_int() else panic("a number is whole"),
        mark: vec2(figure(mark, "'M", " "), figure(mark, " ", "L")),
        middle: vec2(figure(mark, " x='", "'"), figure(mark, " y='", "'") - 0.35 * size),
        size,
      }
    })
  })
}

fn Printed.is_on_blank(self, piece: Piece) -> Bool {
  (across, down) = (to_float(piece.blank.across), to_float(piece.blank.down))
  @corners().all(corner => 0.0 <= corner.x <= across and 0.0 <= corner.y <= down)
}

fn Printed.covers(self, other: Printed) -> Bool {
  (apart, least) = ((@middle - other.middle).abs(), @half() + other.half())
  apart.x < least.x and apart.y < least.y
}

fn Printed.is_by_own_mark(self, all: [Printed]) -> Bool {
  own = (@middle - @mark).length()
  all.all(other => other.number == @number or (@middle - other.mark).length() > own)
}

fn encloses(outline: [Vec2<F64>], at: Vec2<F64>) -> Bool {
  var is_inside = false
  for index, from in outline {
    to = outline[(index + 1) % outline.size]
    if (from.y > at.y) != (to.y > at.y)
        and from.mix(to, (at.y - from.y) / (to.y - from.y)).x > at.x {
      is_inside = not is_inside
    }
  }

  is_inside
}

fn path(piece: Piece, titles: [Str]) -> List<Vec2<F64>> {
  piece.lines.filter(line => titles.has(line.title)).flat_map(line => line.vectors())
}

// Where a point of a section's pattern is once it's rolled, as seen from above, or none if it's
// underneath. It searches for the straight line along the panel that the point is on.
fn in_plan(jacket: Jacket, piece: Piece, at: Vec2<F64>) -> Vec2<F64>? {
  :section(index) = piece.id.part else return none
  panel = course.courses_of(jacket.design)[index].panels[piece.id.panel]
  (front, rear) = (panel.shell.front, panel.shell.rear)
  flat = at - path(piece, ["Front edge"])[0] + panel.unroll(front, 0.0)
  var low = 0.0, high = wrap.to_radians(panel.wrap.end())
  for _ in 0..30 {
    round = (low + high) / 2.0
    start = panel.unroll(front, round)
    if (flat - start).cross(panel.unroll(rear, round) - start) > 0.0 {
      low = round
    } else {
      high = round
    }
  }

  (start, end) = (panel.unroll(front, low), panel.unroll(rear, low))
  x = front + (rear - front) * (flat - start).length() / (end - start).length()
  angle = wrap.to_radians(panel.wrap.seam) + low
  if angle.cos() > 0.0 { vec2(x, boiler.on_boiler(jacket.design, x, angle).y) } else { none }
}

// Whether there's still metal here when the piece has been cut out.
fn is_kept(jacket: Jacket, piece: Piece, at: Vec2<F64>) -> Bool {
  outline = path(piece, ["Front edge", "Top edge"])
    + path(piece, ["Overlap"])
    + path(piece, ["Rear edge", "Foot"]).reversed()
  if not encloses(outline, at) { return false }
  spot = in_plan(jacket, piece, at) else return true
  jacket.pieces.all(other => {
    :upright(index) = other.id.part else return true
    hole = jacket.design.uprights[index]
    (spot - vec2(to_float(hole.position), to_float(hole.offset))).length()
      > to_float(hole.diameter) / 2.0
  })
}

fn ring_of(center: Vec2<F64>, radius: F64) -> List<Vec2<F64>> {
  List.filled_by(
    12,
    at => center + vec2((F64(at) * tau / 12.0).cos(), (F64(at) * tau / 12.0).sin()) * radius,
  )
}

// Whether the mark is beside a patch of kept metal that's about 8 mm wide.
fn has_metal_beside(jacket: Jacket, piece: Piece, mark: Vec2<F64>) -> Bool {
  ring_of(mark, 4.0).any(center => ring_of(center, 3.8).all(at => is_kept(jacket, piece, at)))
}

fn Printed.is_crowded(self, all: [Printed]) -> Bool {
  all.any(other => other.number != @number and (other.mark - @mark).length() < 4.0)
}

// Each number that misleads, and how.
fn complaints(design: Design) -> List<Text> {
  jacket = Jacket(design)
  var found = List<Text>()
  for index, all in read_numbers(jacket) {
    piece = jacket.pieces[index]
    for at, printed in all {
      name = "{piece.name}'s {printed.number}"
      if printed.size < 1.0 { found.push("{name} is too small to read") }
      if not printed.is_on_blank(piece) { found.push("{name} is off its blank") }
      if printed.is_crowded(all) { continue }
      if not printed.is_by_own_mark(all) { found.push("{name} is by another mark") }
      for other_at, other in all {
        if other_at != at and printed.covers(other) { found.push("{name} is under {other.number}") }
      }

      if not printed.corners().all(corner => is_kept(jacket, piece, corner))
          and has_metal_beside(jacket, piece, printed.mark) {
        found.push("{name} is on the waste")
      }
    }
  }

  found
}

test "where the dome bites into a ring, no numbers change places or are printed over each other" {
  expect complaints(sample_with(each(840, 1070))).is_empty()
}

test "where it bites into a ring or a seam, no number is off the blank" {
  cases: [(Design, List<Int>); 2] = [
    (sample_with(850), [65, 66, 106, 107]),
    (sample_with(550, 20), [70, 71, 83]),
  ]
  (design, wanted) = cases[each(0, 1)]
  jacket = Jacket(design)
  printed = read_numbers(jacket)[0]
  expect wanted.all(number => printed.any(other => other.number == number))
  expect printed.filter(one => not one.is_on_blank(jacket.pieces[0])).map(one => one.number) == []
}

test "every number can be read by its own mark, wherever the sample's dome and seams are" (
  position: u8,
  seams: [u8; 2],
  panels: PanelCount,
) {
  set_time_limit(120s)
  var design = sample_with(mm(800 + Int(position) * 3 / 2))
  for index, seam in seams {
    design.sections[index].seam = Degrees.units((Int(seam) % 81 - 40).floor_mod(360) * 100)
    design.sections[index].panels = each(1, panels)
  }

  expect complaints(design).is_empty()
}

test "and on any boiler that has holes all over it" (seed: u64) {
  set_time_limit(120s)
  expect complaints(each(hilly(seed), hilly_in_panels(seed))).is_empty()
}

test "and at a fine tolerance, where the numbers are long and close together" {
  design = Design { ..sample_with(each(550, 845, 1070), 20), tolerance: 0.05 }
  expect complaints(design).is_empty()
}

test "a number stays on kept metal even if another hole's edge passes close by its mark" {
  expect complaints(hilly(24992)).is_empty()
}
