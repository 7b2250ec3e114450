// Lays a square on the seam line of a cone's pattern, and measures its overlap.
import math { tau }
import ./boiler { circle_at, cone, hilly, hilly_in_panels, mm, on_boiler, radians }
import ./design { Design, Lie }
import ./inspect { faults_of, has_blank, titled }
import ./jacket { Flag, Jacket }
import ./measure { Bearing, Diameter, Length, Mm, Overlap, PanelCount, to_float, to_mm }
import ./pattern { Point }
import ./piece { Piece }

const no_room = "has no room for so wide an overlap"
const steps = 2000

// How far a point is past the seam line, which is extended if need be.
fn width_at(piece: Piece, point: Point) -> F64 {
  [front, rear] = titled(piece, "Seam line").vectors() else panic("a seam line is straight")
  (point.vector() - front).cross(rear - front) / (rear - front).length()
}

// The overlap's corners that are away from the seam line, at the front and at the rear.
fn far_corners(piece: Piece) -> (Point, Point) {
  outline = titled(piece, "Overlap").points
  (outline[outline.size / 2 - 1], outline[outline.size / 2])
}

fn check_pattern(design: Design, widths: (F64, F64), blank: (Mm, Mm)) {
  jacket = Jacket(design)
  expect jacket.flags().is_empty()
  piece = jacket.pieces[0]
  (front, rear) = far_corners(piece)
  expect (width_at(piece, front) - widths.0).abs() <= 0.02
  expect (width_at(piece, rear) - widths.1).abs() <= 0.02
  expect has_blank(piece, blank.0, blank.1, within: 0.2)
}

test "a steep flat-bottomed step has its full overlap, square to the seam" {
  check_pattern(cone(640, 760, 50, :flat_bottom, 90), (25.0, 29.69), (1372.75, 800.51))
  check_pattern(cone(640, 760, 10, :flat_bottom, 150), (25.0, 29.69), (922.76, 763.58))
}

test "so has a flat-topped one that narrows" {
  check_pattern(cone(760, 640, 20, :flat_top, 30), (29.69, 25.0), (931.96, 776.87))
}

test "the sample's gentle cone needs no larger a blank for that" {
  pieces = Jacket(Design.sample()).pieces
  expect has_blank(pieces[0], 2035.62, 1000, within: 0.2)
  expect has_blank(pieces[1], 2366.73, 900.06, within: 0.2)
}

test "a cone whose smaller end is nearer to its apex than the overlap is wide has no room for it" {
  funnel = cone(20, 60, 30, :centered, 180)
  expect faults_of(Jacket(funnel)) == ["Cone 1 has no room for so wide an overlap"]
  check_pattern(Design { ..funnel, overlap: 15 }, (15.0, 45.0), (108.17, 87.38))
}

// Each point is rounded to a hundredth. That tilts the seam line, which counts for more the further
// it's extended.
fn rounding_at(piece: Piece, point: Point) -> F64 {
  [front, rear] = titled(piece, "Seam line").vectors() else panic("a seam line is straight")
  along = (point.vector() - front).dot(rear - front) / (rear - front).length_squared()
  0.0072 * (1.0 + along.abs() + (1.0 - along).abs())
}

// Unless a panel is at fault, its overlap has to reach the stated width at its smaller end, and
// go no further. At the other end it's wider, by as much as the diameter is.
fn check_widths(jacket: Jacket) {
  design = jacket.design
  for piece in jacket.pieces {
    :section(index) = piece.id.part else continue
    if design.overlap == 0 or jacket.faults.has(Flag.on(piece.id, no_room)) { continue }

    (front, rear) =
      (to_float(design.ring_diameter(index)), to_float(design.ring_diameter(index + 1)))
    outline = titled(piece, "Overlap").points
    half = outline.size / 2
    for (diameter, edge) in [(front, copy outline[..half]), (rear, outline[half..].reversed())] {
      wanted = to_float(design.overlap) * diameter / min(front, rear)
      corner = edge[half - 1]
      expect width_at(piece, corner) >= wanted - rounding_at(piece, corner)
      for point in edge {
        expect width_at(piece, point) <= wanted + rounding_at(piece, point)
      }
    }
  }
}

// The widest that the overlap of a lone cone's panel gets, before it comes to the next panel's seam
// line or closes its pattern. This feels its way round the smaller end, over both panels, and adds
// up the angles that its steps make at the apex.
fn room_on(design: Design, panel: Size) -> F64 {
  length = to_float(design.length())
  (front, rear) = (circle_at(design, 0.0).0, circle_at(design, length).0)
  apex = on_boiler(design, 0.0, 0.0).mix(on_boiler(design, length, 0.0), front / (front - rear))
  span = tau / F64(design.sections[0].panels)
  rays = List.filled_by(2 * steps + 1, step => {
    angle = radians(design.sections[0].seam) + span * (F64(panel) + F64(step) / F64(steps))
    on_boiler(design, if front < rear { 0.0 } else { length }, angle) - apex
  })

  wedges = List.filled_by(2 * steps, step => {
    rays[step].cross(rays[step + 1]).length().atan2(rays[step].dot(rays[step + 1]))
  })

  gap = tau - wedges[..steps].sum()
  var widest = 0.0, past_seam = 0.0
  for step in steps..2 * steps {
    past_seam += wedges[step]
    if past_seam >= gap { break }
    widest = max(widest, rays[step + 1].length() * past_seam.sin())
  }

  widest
}

// Tries the cone's own overlap, and ones that just fit on this panel and just don't.
fn check_cone(design: Design, panel: Size = 0) {
  check_widths(Jacket(design))
  if design.ring_diameter(0) == design.ring_diameter(1) { return }

  room = room_on(design, panel)
  step = to_float(min(design.ring_diameter(0), design.ring_diameter(1))) / 2.0 * tau
    / F64(steps * design.sections[0].panels)
  for overlap in [design.overlap, to_mm(room - step) - 0.01, to_mm(room + 2.0 * step) + 0.01] {
    is_too_close_to_call = room - step < to_float(overlap) < room + 2.0 * step
    if is_too_close_to_call or not (0 < overlap <= measure.overlaps.high) { continue }
    jacket = Jacket(Design { ..design, overlap })
    expect jacket.faults.has(Flag.on(jacket.pieces[panel].id, no_room))
      == (to_float(overlap) > room)
    check_widths(jacket)
  }
}

test "any cone has its full overlap, or is at fault because it has no room" (
  diameters: (Diameter, Diameter),
  length: Length,
  lie: Lie,
  seam: Bearing,
  overlap: Overlap,
) {
  check_cone(Design { ..cone(diameters.0, diameters.1, length, lie, seam), overlap })
}

// On these, the width often peaks and falls again on the way round.
test "so has a small, steep one" (sizes: [u8; 4], lie: Lie, seam: Bearing) {
  [front, rear, length, overlap] = sizes.map(size => Int(size)) else panic("there are four")
  steep = cone(mm(2 + front), mm(2 + rear), mm(1 + length % 64), lie, seam)
  check_cone(Design { ..steep, overlap: mm(overlap) })
}

test "so has each panel of any cone" (
  diameters: (Diameter, Diameter),
  length: Length,
  lie: Lie,
  seam: Bearing,
  overlap: Overlap,
  panels: PanelCount,
  choice: u8,
) {
  var design = Design { ..cone(diameters.0, diameters.1, length, lie, seam), overlap }
  design.sections[0].panels = panels
  check_cone(design, choice % panels)
}

test "and of a small, steep one" (sizes: [u8; 5], lie: Lie, seam: Bearing, panels: PanelCount) {
  [front, rear, length, overlap, choice] = sizes.map(size => Int(size)) else panic("there are five")
  var steep = cone(mm(2 + front), mm(2 + rear), mm(1 + length % 64), lie, seam)
  steep.sections[0].panels = panels
  check_cone(Design { ..steep, overlap: mm(overlap) }, choice % panels)
}

test "so has every section of a hilly boiler" (seed: u64, overlap: u8) {
  check_widths(Jacket(Design {
    ..each(hilly(seed), hilly_in_panels(seed)),
    uprights: [],
    overlap: mm(overlap),
  }))
}

test "an overlap fits if the cone only just gets that wide" {
  funnel = cone(20, 60, 30, :centered, 180)  // Its smaller end is 18.028 from its apex.
  expect Jacket(Design { ..funnel, overlap: 18.02 }).faults.is_empty()
  expect Jacket(Design { ..funnel, overlap: 18.03 }).faults.size == 1
}
