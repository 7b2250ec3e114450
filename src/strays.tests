// Joins the points in the tables with a straightedge, and compares that with the true curve.
import math { tau }
import vectors { vec2 }
import ./boiler { barrel, circle_at, hilly, hilly_in_panels, mm, on_boiler, radians }
import ./design { Design, Upright }
import ./jacket { Jacket }
import ./measure { Degrees, Mm, to_float }
import ./pattern { Point }

const steps = 50

// The points, and the stray that the program finds, are each rounded to a hundredth.
const rounding = 0.015

// How far the lines between these points of an upright's pattern are from where it meets the
// boiler.
fn true_stray(design: Design, upright: Upright, points: [Point]) -> F64 {
  (x, radius) = (to_float(upright.position), to_float(upright.diameter) / 2.0)
  top = on_boiler(design, x, 0.0).z + to_float(upright.height)
  var worst = 0.0
  for index in 1..points.size {
    (from, to) = (points[index - 1].vector(), points[index].vector())
    if from == to { continue }
    for step in 1..steps {
      across = from.mix(to, F64(step) / F64(steps)).x
      bearing = radians(upright.seam) + across / radius
      (under, axis) = circle_at(design, x - radius * bearing.cos())
      y = to_float(upright.offset) - radius * bearing.sin()
      on_curve = vec2(across, top - axis - (under.powi(2) - y.powi(2)).sqrt())
      worst = max(worst, (on_curve - from).cross(to - from).abs() / (to - from).length())
    }
  }

  worst
}

fn check_strays(design: Design) {
  for piece in Jacket(design).pieces {
    :upright(index) = piece.id.part else continue
    for line in piece.lines.filter(line => line.title is "Foot" | "Overlap") {
      below_top = line.measured_points().filter(point => point.down > 0)
      stray = true_stray(design, design.uprights[index], below_top)
      expect stray <= to_float(design.tolerance) + rounding
    }
  }
}

test "a foot that curves sharply, at the boiler's side, is marked within the tolerance" {
  pipe = Upright {
    kind: :pipe,
    position: 500,
    diameter: 124,
    height: 300,
    offset: 237.9,
    seam: 351,
  }

  check_strays(Design { ..barrel(600), uprights: [pipe], tolerance: 2 })
}

test "every foot is marked within the tolerance, and so is its overlap" (seed: u64, overlap: u8) {
  boiler = each(hilly(seed), hilly_in_panels(seed))
  check_strays(Design { ..boiler, overlap: mm(overlap), tolerance: each(0.1, 1, 5) })
}

test "so is one that nearly overhangs, wherever its seam is" (radius: u8, gap: u8) {
  set_time_limit(120s)
  size = 15 + radius % 128
  offset = mm(300 - size) - Mm.units(1 + Int(gap))
  seam = Degrees.units(each(0..60) * 6_00)
  pipe = Upright {
    kind: :pipe,
    position: 500,
    diameter: mm(2 * Int(size)),
    height: 300,
    offset,
    seam,
  }

  check_strays(Design { ..barrel(600), uprights: [pipe], overlap: 0, tolerance: each(1, 2, 5) })
}

test "so is a small pipe whose foot comes almost to a point" {
  pipe = Upright { kind: :pipe, position: 500, diameter: 44, height: 300, offset: 277.93, seam: 12 }
  check_strays(Design { ..barrel(600), uprights: [pipe], overlap: 0, tolerance: 2 })
}

// How far round an upright it is from its seam to each place where it passes over a ring.
fn ring_crossings(design: Design, upright: Upright) -> List<F64> {
  radius = to_float(upright.diameter) / 2.0
  var crossings = List<F64>(), ring: Mm = 0
  for section in design.sections {
    ring += section.length
    if (upright.position - ring).abs() * 2 >= upright.diameter { continue }
    bearing = (to_float(upright.position - ring) / radius).acos()
    for side in [bearing, tau - bearing] {
      crossings.push((side - radians(upright.seam) + tau) % tau * radius)
    }
  }

  crossings
}

test "every overlap has a point wherever it crosses a ring" (seed: u64, overlap: u8) {
  design = Design { ..hilly(seed), overlap: mm(1 + Int(overlap)), tolerance: 5 }
  for piece in Jacket(design).pieces {
    :upright(index) = piece.id.part else continue
    upright = design.uprights[index]
    girth = to_float(upright.diameter) / 2.0 * tau
    listed = piece.lines
      .filter(line => line.title == "Overlap")
      .flat_map(line => line.measured_points())
      .filter(point => point.down > 0)
    for crossing in ring_crossings(design, upright) {
      if crossing > to_float(design.overlap) { continue }
      expect listed.any(point => (to_float(point.across) - girth - crossing).abs() < 0.00501)
    }
  }
}
