// Rolls the patterns back up, and sees whether they make the boiler that was drawn.
//
// This is a slow model that shares no geometry with the program. It reads an upright's marks off
// its pattern, bends them round, and then finds them on the sections by triangulation, as a
// draftsman would with dividers.
import math { tau }
import vectors { Vec2, Vec3, vec2, vec3 }
import ./boiler { circle_at, mm, on_boiler, radians }
import ./design { Design, Lie, Part, Section, Taper, Upright }
import ./jacket { Jacket }
import ./measure { Bearing, Degrees, to_float }
import ./pattern { Line, Piece }

const strips = 1500
const slack = 0.06

// The point at these distances from `a` and `b`, to the right of a line that runs down the page.
fn swing_arcs(a: Vec2<F64>, from_a: F64, b: Vec2<F64>, from_b: F64) -> Vec2<F64> {
  base = (b - a).length()
  down = (b - a) * (1.0 / base)
  along = (from_a.powi(2) - from_b.powi(2) + base.powi(2)) / (2.0 * base)
  a + down * along + vec2(down.y, -down.x) * (from_a.powi(2) - along.powi(2)).sqrt()
}

// A section's pattern, ruled into narrow strips for two turns from its seam edge.
data Ruled { front: F64, rear: F64, seam: F64, rules: List<(Vec2<F64>, Vec2<F64>)> }

fn rule(design: Design, index: Size, piece: Piece) -> Ruled {
  front = to_float(design.sections[..index].sum(section => section.length))
  rear = front + to_float(design.sections[index].length)
  seam = radians(design.sections[index].seam)
  edge = titled(piece, "Seam edge").points
  var rules: List<(Vec2<F64>, Vec2<F64>)> = [(edge[0].vector(), edge[1].vector())]
  for strip in 0..2 * strips {
    angle = seam + tau * F64(strip) / F64(strips)
    next = angle + tau / F64(strips)
    (a, b) = (on_boiler(design, front, angle), on_boiler(design, rear, angle))
    (c, d) = (on_boiler(design, front, next), on_boiler(design, rear, next))
    (flat_a, toward) = rules[strip]

    // The seam edge was rounded, which so thin a triangle would magnify.
    flat_b = flat_a + (toward - flat_a).normalize_or_zero() * (b - a).length()
    rules.push(
      (
        swing_arcs(flat_a, (c - a).length(), flat_b, (c - b).length()),
        swing_arcs(flat_a, (d - a).length(), flat_b, (d - b).length()),
      )
    )
  }

  Ruled { front, rear, seam, rules }
}

fn Ruled.locate(self, x: F64, round: F64) -> Vec2<F64> {
  position = round / tau * F64(strips)
  strip = position.to_int_clamped(0, 2 * strips - 1)
  between = position - F64(strip)
  ((a, b), (c, d)) = (@rules[strip], @rules[strip + 1])
  a.mix(c, between).mix(b.mix(d, between), (x - @front) / (@rear - @front))
}

// Rounding the ends of the seam edge tilts the whole ruling a little.
fn Ruled.is_near(self, a: Vec2<F64>, b: Vec2<F64>) -> Bool {
  (start, end) = @rules[0]
  (a - b).length() <= slack + 0.015 * (a - start).length() / (end - start).length()
}

fn titled(piece: Piece, title: Str) -> Line {
  piece.lines.first_where(line => line.title == title) else panic("{piece.name} has no {title}")
}

fn marks(line: Line) -> List<(Int, Vec2<F64>)> {
  line.points.filter_map(point => if point.label is :mark(number) {
    (number, point.vector())
  } else {
    none
  })
}

// Where each mark of an upright's foot ends up, once its pattern is bent round and stood in place.
fn stand_up(design: Design, upright: Upright, piece: Piece) -> List<(Int, Vec3<F64>)> {
  (x, radius) = (to_float(upright.position), to_float(upright.diameter) / 2.0)
  top = on_boiler(design, x, 0.0).z + to_float(upright.height)
  marks(titled(piece, "Foot")).map(((number, flat)) => {
    bearing = radians(upright.seam) + flat.x / radius
    y = to_float(upright.offset) - radius * bearing.sin()
    (number, vec3(x - radius * bearing.cos(), y, top - flat.y))
  })
}

// Each foot mark has to be in a hole wherever the sheet passes under it, and nowhere else.
fn check_holes(design: Design, ruled: Ruled, piece: Piece, feet: [(Int, Vec3<F64>)]) {
  cut = piece.lines.filter(line => line.role is :hole).flat_map(line => marks(line))
  smaller_radius = min(circle_at(design, ruled.front).0, circle_at(design, ruled.rear).0)
  far_edge = tau + to_float(design.overlap) / smaller_radius
  var allowed = List<(Int, Vec2<F64>)>()
  for (number, foot) in feet {
    angle = foot.y.atan2(foot.z - circle_at(design, foot.x).1)
    for turn in 0..3 {
      round = angle - ruled.seam + tau * F64(turn)
      depth = min(
        min(foot.x - ruled.front, ruled.rear - foot.x),
        min(round, far_edge - round) * smaller_radius,
      )
      if depth < -slack { continue }

      expected = ruled.locate(foot.x, round)
      allowed.push((number, expected))
      if depth > slack {
        expect cut.any(((other, at)) => other == number and ruled.is_near(at, expected))
      }
    }
  }

  for (number, at) in cut {
    expect allowed.any(((other, expected)) => other == number and ruled.is_near(at, expected))
  }
}

// Each mark of a ring has to be on its edge, and at one angle on every piece that has it.
fn check_ring(ruled: Ruled, edge: Line, x: F64, edit angles: Map<Int, F64>) {
  for (number, at) in marks(edge) {
    var round = 0.0
    for step in [0.1, 0.005, 0.0002, 0.00001] {
      nearby = List
        .filled_by(129, index => round + F64(index - 64) * step)
        .filter(near => -0.001 < near < tau + 0.001)
      round = nearby.min_by(near => (ruled.locate(x, near) - at).length()) else panic("no angles")
    }

    expect ruled.is_near(at, ruled.locate(x, round))
    angle = ruled.seam + round
    expect ((angles.get_or_insert(number, angle) - angle) / 2.0).sin().abs() < 0.0005
  }
}

fn check_rolled_up(design: Design) {
  jacket = Jacket(design)
  var feet = List<(Int, Vec3<F64>)>(), ring_angles = Map<Int, F64>()
  for piece in jacket.pieces {
    if piece.part is :upright(index) {
      feet.append(stand_up(design, design.uprights[index], piece))
    }
  }

  for (_, foot) in feet {
    (radius, axis) = circle_at(design, foot.x)
    expect (foot.y.hypot(foot.z - axis) - radius).abs() < slack
  }

  for index in 0..design.sections.size {
    piece = jacket.pieces[index]
    ruled = rule(design, index, piece)
    check_holes(design, ruled, piece, feet)
    check_ring(ruled, titled(piece, "Front edge"), ruled.front, edit ring_angles)
    check_ring(ruled, titled(piece, "Rear edge"), ruled.rear, edit ring_angles)
  }
}

// Each span between two marks has to be on exactly two edges, unless it's at an end of the boiler
// or the top of an upright. Returns how much longer each edge is than the spans that it meets.
fn mismatches(jacket: Jacket) -> List<F64> {
  last: Part = :section(jacket.design.sections.size - 1)
  var spans = Map<(Int, Int), List<(Size, F64)>>(), edge_count = 0
  for line in jacket.pieces.flat_map(piece => piece.lines) {
    if line.title.contains("overlap") or line.title == "Top edge" { continue }
    if line.title == "Front edge" and line.part == :section(0) { continue }
    if line.title == "Rear edge" and line.part == last { continue }
    along = marks(line)
    for index in 1..along.size {
      ((a, from), (b, to)) = (along[index - 1], along[index])
      spans.get_or_insert((a, b), []).push((edge_count, (to - from).length()))
    }

    edge_count += 1
  }

  var excess = List.filled(edge_count, 0.0)
  for numbers, sides in spans {
    [(a, a_length), (b, b_length)] = sides else panic("{numbers} is on {sides.size} edges")
    excess[a] += a_length - b_length
    excess[b] += b_length - a_length
  }

  excess
}

// Every one of these is within 60 degrees of the top, where the holes are.
fn near_top(choice: u8) -> Bearing { Degrees.units((Int(choice) % 121 - 60).floor_mod(360) * 100) }

// Generated Designs range so widely that an upright seldom lands on the boiler. These stay close to
// a real engine's sizes, and are crowded, so that holes cross rings and seams.
fn crowded(
  sections: [(u8, u8?, Lie, u8); 3],
  uprights: [(u8, u8, i8, Bearing); 2],
  overlap: u8,
) -> Design {
  Design {
    front_diameter: 700,
    sections: sections.map(((length, diameter, lie, seam)) => Section {
      length: mm(300 + Int(length)),
      seam: near_top(seam),
      taper: diameter.map(extra => Taper { rear_diameter: mm(600 + 2 * Int(extra)), lie }),
    }),
    uprights: uprights.map(((position, diameter, offset, seam)) => Upright {
      kind: :dome,
      position: mm(250 + Int(position)),
      diameter: mm(450 - Int(diameter)),
      height: 500,
      offset: mm(Int(offset) / 2),
      seam,
    }),
    overlap: mm(Int(overlap)),
  }
}

test "the sample rolls up into its boiler" { check_rolled_up(Design.sample()) }

test "crowded designs roll up into their boilers, and their edges agree" (
  sections: [(u8, u8?, Lie, u8); 3],
  uprights: [(u8, u8, i8, Bearing); 2],
  overlap: u8,
) {
  design = crowded(sections, uprights, overlap)
  check_rolled_up(design)
  expect mismatches(Jacket(design)).all(excess => excess.abs() <= 1.01)
}

test "in any design at all, edges have matching marks and agree" (design: Design) {
  jacket = Jacket(design)

  // Each of two lengths is rounded to a hundredth before they're compared.
  is_close = mismatches(jacket).all(excess => excess.abs() <= to_float(design.tolerance) + 0.01)
  expect is_close or jacket.joints.any(joint => not joint.agrees(design.tolerance))
}

test "edges agree on a steep step, under a dome that's nearly as wide as the boiler" {
  step = Section {
    length: each(2, 40),
    seam: each(0, 89.99),
    taper: Taper { rear_diameter: 800, lie: each(Lie.all) },
  }

  dome = Upright {
    kind: :dome,
    position: 700,
    diameter: each(200, 599.99),
    height: 400,
    seam: 7.77,
  }

  jacket = Jacket(Design {
    front_diameter: 600,
    sections: [Section { length: 720, seam: 0 }, step, Section { length: 600, seam: 270 }],
    uprights: [dome],
    overlap: 0,
    tolerance: 0.1,
  })

  expect jacket.faults.is_empty()
  expect mismatches(jacket).all(excess => excess.abs() <= 0.11)
}

test "the smallest sizes still make patterns whose edges agree" {
  pipe = Upright { kind: :pipe, position: 1, diameter: 2, height: 1 }
  jacket = Jacket(Design {
    front_diameter: 2.01,
    sections: [Section { length: 1, seam: each(0, 45) }, Section { length: 1 }],
    uprights: [pipe],
    overlap: each(0, 0.01, 6.28),
    tolerance: 0.05,
  })

  expect jacket.faults.is_empty()
  expect mismatches(jacket).all(excess => excess.abs() <= 0.06)
}
