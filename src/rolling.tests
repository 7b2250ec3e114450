// Rolls the patterns back up, and sees whether they make the boiler that was drawn.
//
// This is a slow model that shares no geometry with the program. It reads an upright's points off
// its pattern, bends them round, and then finds them on the sections by triangulation, as a
// draftsman would with dividers.
import math { tau }
import vectors { Vec2, Vec3, vec2, vec3 }
import ./boiler { circle_at, mm, on_boiler, radians }
import ./design { Design, Lie, Part, PieceId, Section, Taper, Upright }
import ./inspect { titled }
import ./jacket { Jacket }
import ./measure { Bearing, Degrees, Overlap, PanelCount, to_float, to_mm }
import ./pattern { Label, Line, Point }
import ./piece { Piece }

const strips_in_a_turn = 1500
const slack = 0.06

// The point at these distances from `a` and `b`, to the right of a line that runs down the page.
fn swing_arcs(a: Vec2<F64>, from_a: F64, b: Vec2<F64>, from_b: F64) -> Vec2<F64> {
  base = (b - a).length()
  down = (b - a) * (1.0 / base)
  along = (from_a.powi(2) - from_b.powi(2) + base.powi(2)) / (2.0 * base)
  a + down * along + vec2(down.y, -down.x) * (from_a.powi(2) - along.powi(2)).sqrt()
}

// A panel's pattern, ruled into narrow strips from its seam edge to the next panel's seam line.
data Ruled {
  front: F64,
  rear: F64,
  seam: F64,
  span: F64,  // How far round its seam line is.
  smaller_radius: F64,
  far_edge: F64,  // How far round the overlap ends.
  rules: List<(Vec2<F64>, Vec2<F64>)>,
}

fn rule(design: Design, index: Size, piece: Piece) -> Ruled {
  front = to_float(design.sections[..index].sum(section => section.length))
  rear = front + to_float(design.sections[index].length)
  panels = design.sections[index].panels
  (span, strips) = (tau / F64(panels), strips_in_a_turn / panels)
  seam = radians(design.sections[index].seam) + span * F64(piece.id.panel)
  edge = titled(piece, "Seam edge").points
  var rules: List<(Vec2<F64>, Vec2<F64>)> = [(edge[0].vector(), edge[1].vector())]
  for strip in 0..2 * strips {
    angle = seam + span * F64(strip) / F64(strips)
    next = angle + span / F64(strips)
    (a, b) = (on_boiler(design, front, angle), on_boiler(design, rear, angle))
    (c, d) = (on_boiler(design, front, next), on_boiler(design, rear, next))
    (flat_a, toward) = rules[strip]

    // The seam edge was rounded, which so thin a triangle would magnify.
    flat_b = flat_a + (toward - flat_a).normalize_or_zero() * (b - a).length()
    rules.push(
      (
        swing_arcs(flat_a, (c - a).length(), flat_b, (c - b).length()),
        swing_arcs(flat_a, (d - a).length(), flat_b, (d - b).length()),
      )
    )
  }

  smaller_radius = min(circle_at(design, front).0, circle_at(design, rear).0)
  far_edge = span * (1.0 + lap_on(rules[strips..], to_float(design.overlap)))
  Ruled { front, rear, seam, span, smaller_radius, far_edge, rules }
}

// What fraction of the rules it takes, from the first, which is the seam line, until both ends of
// one are `overlap` from that line, square to it.
fn lap_on(rules: [(Vec2<F64>, Vec2<F64>)], overlap: F64) -> F64 {
  (start, end) = rules[0]
  down = (end - start).normalize_or_zero()
  widths = rules.map(((a, b)) => min((a - start).cross(down), (b - start).cross(down)))
  strip = widths[1..].find_where(width => width >= overlap) else panic("the overlap has no room")
  between = (overlap - widths[strip]) / (widths[strip + 1] - widths[strip])
  (F64(strip) + between) / F64(rules.size - 1)
}

fn Ruled.locate(self, x: F64, round: F64) -> Vec2<F64> {
  strips = @rules.size / 2
  position = round / @span * F64(strips)
  strip = position.to_int_clamped(0, 2 * strips - 1)
  between = position - F64(strip)
  ((a, b), (c, d)) = (@rules[strip], @rules[strip + 1])
  a.mix(c, between).mix(b.mix(d, between), (x - @front) / (@rear - @front))
}

// Rounding the ends of the seam edge tilts the whole ruling a little.
fn Ruled.is_near(self, a: Vec2<F64>, b: Vec2<F64>) -> Bool {
  (start, end) = @rules[0]
  (a - b).length() <= slack + 0.015 * (a - start).length() / (end - start).length()
}

fn marks(line: Line) -> List<(Int, Vec2<F64>)> {
  line.points.filter_map(point => if point.label is :mark(number) {
    (number, point.vector())
  } else {
    none
  })
}

// Where a point of an upright's pattern ends up, once that's bent round and stood in place.
fn stand_up(design: Design, upright: Upright, point: Point) -> Vec3<F64> {
  (x, radius) = (to_float(upright.position), to_float(upright.diameter) / 2.0)
  top = on_boiler(design, x, 0.0).z + to_float(upright.height)
  bearing = radians(upright.seam) + point.vector().x / radius
  y = to_float(upright.offset) - radius * bearing.sin()
  vec3(x - radius * bearing.cos(), y, top - point.vector().y)
}

// The line that the seam edge comes round to. It's cut if there's no overlap beyond it.
fn far_seam(design: Design, piece: Piece) -> Line {
  expect piece.lines.count(line => line.title == "Overlap")
    == if design.overlap > 0 { 1 } else { 0 }
  line = titled(piece, if design.overlap > 0 { "Seam line" } else { "Far seam edge" })
  expect piece.lines.all(other => (other.role is :guide) == (other.title == "Seam line"))
  line
}

fn ends(line: Line) -> List<Point> { [line.points[0], line.points[line.points.size - 1]] }

// The seam joins the upper edge to the lower at each side, so the piece comes free when it's cut.
fn check_outline(design: Design, piece: Piece, upper: Line, lower: Line) {
  expect titled(piece, "Seam edge").points == [ends(upper)[0], ends(lower)[0]]
  far = far_seam(design, piece).points
  expect far == [ends(upper)[1], ends(lower)[1]]
  if design.overlap > 0 {
    expect ends(titled(piece, "Overlap")).map(end => end.vector()) == far.map(end => end.vector())
  }
}

// Its top has to be level, and the rest, overlap and all, has to sit down on the boiler.
fn check_upright(design: Design, upright: Upright, piece: Piece) {
  (top, foot) = (titled(piece, "Top edge"), titled(piece, "Foot"))
  check_outline(design, piece, top, foot)
  girth = to_float(upright.diameter) * tau / 2.0
  expect top.points.map(point => (point.across, point.down)) == [(0, 0), (to_mm(girth), 0)]
  expect ends(foot).map(point => point.across) == [0, to_mm(girth)]

  var lower_edge = copy foot.points
  if design.overlap > 0 {
    overlap = titled(piece, "Overlap").points
    far_edge = to_mm(girth) + design.overlap
    expect (overlap[1].across, overlap[1].down, overlap[2].across) == (far_edge, 0, far_edge)
    lower_edge.append(overlap[2..].reversed())
    check_spacing(overlap[2..].map(point => (point.label, point.vector().x / girth * tau)))
  }

  expect lower_edge.map(point => point.across).is_sorted()
  for point in lower_edge {
    at = stand_up(design, upright, point)
    (radius, axis) = circle_at(design, at.x)
    expect at.z > axis and (at.y.hypot(at.z - axis) - radius).abs() < slack
  }
}

// The tables give each end of an overlap's edge, and a point at least every 15 degrees.
fn check_spacing(rounds: [(Label, F64)]) {
  expect rounds[0].0 is :corner and rounds[rounds.size - 1].0 is :corner
  listed = rounds.filter(((label, _)) => label is :corner)
  for index in 1..listed.size {
    expect (listed[index].1 - listed[index - 1].1).abs().to_degrees() < 15.02
  }
}

// Each point of a foot has to be in a hole wherever the panel passes under it, and nowhere else.
fn check_holes(design: Design, ruled: Ruled, piece: Piece, feet: [(Label, Vec3<F64>)]) {
  (own, lapped) = (
    piece.lines.filter(line => line.role is :hole(_)),
    piece.lines.filter(line => line.role is :overlap_hole(_)),
  )
  check_cuts(design, ruled, own, feet, 0.0, ruled.span)
  check_cuts(design, ruled, lapped, feet, ruled.span, ruled.far_edge)
}

// Checks the metal that's from `start` to `end` round the panel.
fn check_cuts(
  design: Design,
  ruled: Ruled,
  holes: [Line],
  feet: [(Label, Vec3<F64>)],
  start: F64,
  end: F64,
) {
  cut = holes.flat_map(line => line.points)
  var allowed = List<(Label, Vec2<F64>)>()
  for (label, foot) in feet {
    angle = foot.y.atan2(foot.z - circle_at(design, foot.x).1)
    for turn in 0..4 {
      round = angle - ruled.seam + tau * F64(turn)
      depth = min(
        min(foot.x - ruled.front, ruled.rear - foot.x),
        min(round - start, end - round) * ruled.smaller_radius,
      )
      if depth < -slack { continue }

      expected = ruled.locate(foot.x, round)
      allowed.push((label, expected))
      if depth > slack {
        expect cut.any(point => point.label == label and ruled.is_near(point.vector(), expected))
      }
    }
  }

  for point in cut {
    at = point.vector()
    expect allowed.any(((label, expected)) => label == point.label and ruled.is_near(at, expected))
  }
}

// The points have to lie on the ring at `x`, in order from `start` to `end`. Returns how far round
// each one is.
fn Ruled.walk(self, x: F64, points: [Point], start: F64, end: F64) -> List<(Label, F64)> {
  expect @is_near(points[0].vector(), @locate(x, start))
  expect @is_near(points[points.size - 1].vector(), @locate(x, end))
  var rounds = List<(Label, F64)>(), round = start - 0.001
  for point in points {
    at = point.vector()
    for step in [0.01, 0.0005, 0.00001] {
      while (@locate(x, round + step) - at).length() < (@locate(x, round) - at).length() {
        round += step
      }

      if step > 0.00001 {
        round = max(round - step, rounds.last()?.1 else start - 0.001)
      }
    }

    expect @is_near(at, @locate(x, round))
    rounds.push((point.label, round))
  }

  rounds
}

// Its edges have to go their share of the way round, and the overlap has to carry on. Returns
// where the points of its edges end up.
fn check_panel(design: Design, ruled: Ruled, piece: Piece) -> List<(Label, Vec3<F64>)> {
  (front, rear) = (titled(piece, "Front edge"), titled(piece, "Rear edge"))
  check_outline(design, piece, front, rear)
  if design.overlap > 0 {
    overlap = titled(piece, "Overlap").points
    half = overlap.size / 2
    check_spacing(ruled.walk(ruled.front, overlap[..half], ruled.span, ruled.far_edge))
    check_spacing(ruled.walk(ruled.rear, overlap[half..].reversed(), ruled.span, ruled.far_edge))
  }

  // It lies with the ends of its front edge level, overlap included.
  far_corner = if design.overlap > 0 {
    overlap = titled(piece, "Overlap").points
    overlap[overlap.size / 2 - 1]
  } else {
    ends(front)[1]
  }

  expect (far_corner.down - ends(front)[0].down).abs() <= 0.01

  var places = List<(Label, Vec3<F64>)>()
  for (x, edge) in [(ruled.front, front), (ruled.rear, rear)] {
    for (label, round) in ruled.walk(x, edge.points, 0.0, ruled.span) {
      places.push((label, on_boiler(design, x, ruled.seam + round)))
    }
  }

  places
}

// Wherever a number is written, on any piece, it has to come to the same place on the boiler.
fn check_numbers(places: [(Label, Vec3<F64>)]) {
  var first_places = Map<Int, Vec3<F64>>()
  for (label, at) in places {
    :mark(number) = label else continue
    expect (first_places.get_or_insert(number, at) - at).length() < 0.3
  }

  expect first_places.keys().sorted() == List.filled_by(first_places.size, index => index + 1)
}

fn check_rolled_up(design: Design) {
  jacket = Jacket(design)
  var ids = List<PieceId>()
  for index, section in design.sections {
    for panel in 0..section.panels { ids.push(PieceId { part: :section(index), panel }) }
  }

  panel_count = ids.size
  for index in 0..design.uprights.size { ids.push(PieceId { part: :upright(index) }) }
  expect jacket.pieces.map(piece => piece.id) == ids

  var feet = List<(Label, Vec3<F64>)>(), places = List<(Label, Vec3<F64>)>()
  for index, upright in design.uprights {
    piece = jacket.pieces[panel_count + index]
    check_upright(design, upright, piece)
    for line in piece.lines {
      stood = line.points.map(point => (point.label, stand_up(design, upright, point)))
      if line.title == "Foot" { feet.extend(stood) }
      places.extend(stood)
    }
  }

  for piece in jacket.pieces {
    :section(index) = piece.id.part else continue
    ruled = rule(design, index, piece)
    check_holes(design, ruled, piece, feet)
    places.append(check_panel(design, ruled, piece))
  }

  check_numbers(places)
}

// Each span between two marks has to be on exactly two edges, unless it's at an end of the boiler
// or the top of an upright. Returns how much longer each edge is than the spans that it meets. A
// side of a ring is one edge, however many panels it's on, and so is a hole.
fn mismatches(jacket: Jacket) -> List<F64> {
  last: Part = :section(jacket.design.sections.size - 1)
  var spans = Map<(Int, Int), List<(Text, F64)>>()
  for line in jacket.pieces.flat_map(piece => piece.lines) {
    if line.title.contains("overlap") or line.title == "Top edge" { continue }
    if line.title == "Front edge" and line.piece.part == :section(0) { continue }
    if line.title == "Rear edge" and line.piece.part == last { continue }
    edge = match line.title {
      "Front edge" | "Rear edge" => "{line.title} of {line.piece.part}"
      title if title.starts_with("Hole") => title
      title => "{title} of {line.piece}"
    }

    along = marks(line)
    for index in 1..along.size {
      ((a, from), (b, to)) = (along[index - 1], along[index])
      spans.get_or_insert((a, b), []).push((edge, (to - from).length()))
    }
  }

  var excess = Map<Text, F64>()
  for numbers, sides in spans {
    [(a, a_length), (b, b_length)] = sides else panic("{numbers} is on {sides.size} edges")
    excess.get_or_insert(a, 0.0) += a_length - b_length
    excess.get_or_insert(b, 0.0) += b_length - a_length
  }

  excess.values()
}

// Every one of these is within 60 degrees of the top, where the holes are.
fn near_top(choice: u8) -> Bearing { Degrees.units((Int(choice) % 121 - 60).floor_mod(360) * 100) }

// Generated Designs range so widely that an upright seldom lands on the boiler. These stay close to
// a real engine's sizes, and are crowded, so that holes cross rings and seams.
fn crowded(
  sections: [(u8, u8?, Lie, u8); 3],
  uprights: [(u8, u8, i8, Bearing); 2],
  overlap: u8,
) -> Design {
  Design {
    front_diameter: 700,
    sections: sections.map(((length, diameter, lie, seam)) => Section {
      length: mm(300 + Int(length)),
      seam: near_top(seam),
      taper: diameter.map(extra => Taper { rear_diameter: mm(600 + 2 * Int(extra)), lie }),
    }),
    uprights: uprights.map(((position, diameter, offset, seam)) => Upright {
      kind: :dome,
      position: mm(250 + Int(position)),
      diameter: mm(450 - Int(diameter)),
      height: 500,
      offset: mm(Int(offset) / 2),
      seam,
    }),
    overlap: mm(Int(overlap)),
  }
}

test "the sample rolls up into its boiler" { check_rolled_up(Design.sample()) }

test "crowded designs roll up into their boilers, and their edges agree" (
  sections: [(u8, u8?, Lie, u8); 3],
  uprights: [(u8, u8, i8, Bearing); 2],
  overlap: u8,
) {
  design = crowded(sections, uprights, overlap)
  check_rolled_up(design)
  expect mismatches(Jacket(design)).all(excess => excess.abs() <= 1.01)
}

test "so do crowded designs in panels" (
  sections: [(u8, u8?, Lie, u8); 3],
  counts: [PanelCount; 3],
  uprights: [(u8, u8, i8, Bearing); 2],
  overlap: u8,
) {
  // Twelve panels have room for this much. The overlaps' own tests go further.
  var design = crowded(sections, uprights, overlap % 100)
  for index, count in counts { design.sections[index].panels = count }
  check_rolled_up(design)
  expect mismatches(Jacket(design)).all(excess => excess.abs() <= 1.01)
}

test "the sample rolls up in any number of panels, with its dome across the ring" {
  var design = Design { ..Design.sample(), overlap: each(0, 150) }
  count = each(1..13)
  (design.sections[0].panels, design.sections[0].seam) = (count, 0)
  (design.sections[1].panels, design.sections[1].seam) = (13 - count, 345)
  design.uprights[0].position = 1000
  check_rolled_up(design)
}

test "the sample rolls up wherever its seams are, with its dome anywhere along it" (
  seams: [Bearing; 3],
  position: u8,
  overlap: Overlap,
) {
  var design = Design { ..Design.sample(), overlap }
  (design.sections[0].seam, design.sections[1].seam) = (seams[0], seams[1])
  design.uprights[0].seam = seams[2]
  design.uprights[0].position = mm(200 + 5 * Int(position))
  check_rolled_up(design)
}

test "a hole that's longer than a section is cut through all three" {
  step = Section {
    length: 200,
    seam: each(0, 180),
    taper: Taper { rear_diameter: 700, lie: :flat_top },
  }

  sections: List<Section> = [Section { length: 450, seam: 355 }, step, Section { length: 400 }]
  check_rolled_up(Design { ..Design.sample(), sections })
}

test "a hole is cut in all of a steep step's overlap" {
  taper = Taper { rear_diameter: 760, lie: each(Lie.all) }
  step = Section { length: 50, seam: each(5, 20, 325), taper }
  sections: List<Section> = [Section { length: 520 }, step, Section { length: 400 }]
  check_rolled_up(Design { ..Design.sample(), sections, overlap: 100 })
}

test "in any design at all, edges have matching marks and agree" (design: Design) {
  jacket = Jacket(design)

  // Each of two lengths is rounded to a hundredth before they're compared.
  is_close = mismatches(jacket).all(excess => excess.abs() <= to_float(design.tolerance) + 0.01)
  expect is_close or jacket.joints.any(joint => not joint.agrees(design.tolerance))
}

test "edges agree on a steep step, under a dome that's nearly as wide as the boiler" {
  step = Section {
    length: each(2, 40),
    seam: each(0, 89.99),
    taper: Taper { rear_diameter: 800, lie: each(Lie.all) },
  }

  dome = Upright {
    kind: :dome,
    position: 700,
    diameter: each(200, 599.99),
    height: 400,
    seam: 7.77,
  }

  jacket = Jacket(Design {
    front_diameter: 600,
    sections: [Section { length: 720, seam: 0 }, step, Section { length: 600, seam: 270 }],
    uprights: [dome],
    overlap: 0,
    tolerance: 0.1,
  })

  expect jacket.faults.is_empty()
  expect mismatches(jacket).all(excess => excess.abs() <= 0.11)
}

test "the smallest sizes still make patterns whose edges agree" {
  pipe = Upright { kind: :pipe, position: 1, diameter: 2, height: 1 }
  jacket = Jacket(Design {
    front_diameter: 2.01,
    sections: [Section { length: 1, seam: each(0, 45) }, Section { length: 1 }],
    uprights: [pipe],
    overlap: each(0, 0.01, 6.28),
    tolerance: 0.05,
  })

  expect jacket.faults.is_empty()
  expect mismatches(jacket).all(excess => excess.abs() <= 0.06)
}
