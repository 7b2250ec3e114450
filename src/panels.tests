// Sections that are made from several panels.
import math { tau }
import random
import ./boiler { banded, barrel, circle_at, hilly_in_panels, mm, on_boiler, radians, wide_cone }
import ./design { Design, Lie, Section, Taper, Upright }
import ./inspect { faults_of, flags_of, has_blank, titled }
import ./jacket { Jacket }
import ./measure { Bearing, Degrees, Diameter, Length, Mm, PanelCount, to_float, to_mm }
import ./pattern { Line, Point }
import ./piece { Piece }
import ./tables

fn is_near(length: Mm, wanted: Mm) -> Bool { (length - wanted).abs() <= 0.02 }

fn is_at(point: Point, across: Mm, down: Mm) -> Bool {
  is_near(point.across, across) and is_near(point.down, down)
}

fn labels(line: Line) -> List<pattern.Label> { line.measured_points().map(point => point.label) }

// The points of the piece's holes, either short of its seam line or in its overlap.
fn hole(piece: Piece, in_overlap: Bool = false) -> List<Point> {
  piece.lines
    .filter(line => if in_overlap { line.role is :overlap_hole(_) } else { line.role is :hole(_) })
    .flat_map(line => line.measured_points())
}

fn reach(points: [Point]) -> (Mm, Mm) {
  across = points.map(point => point.across).sorted()
  (across[0], across[across.size - 1])
}

test "a barrel that's too large in one piece fits in two" {
  expect flags_of(Jacket(barrel(850, 1000, 1)))
    == ["Barrel 1 is too large for the sheet: it needs 2695.35 x 1000.00"]

  jacket = Jacket(barrel(850, 1000, 2))
  expect jacket.pieces.map(piece => piece.name) == ["Barrel 1a", "Barrel 1b"]
  expect flags_of(jacket).is_empty()
  for piece in jacket.pieces {
    expect has_blank(piece, 1360.18, 1000)
    expect titled(piece, "Seam line").points.all(point => is_near(point.across, 1335.18))
    expect piece.lines.map(line => line.title)
      == ["Front edge", "Rear edge", "Seam edge", "Seam line", "Overlap"]
  }
}

test "a hole across a seam is cut in both panels, and in the overlap" {
  var design = Design.sample()
  design.sections[0].panels = 2
  [a, b, ..] = Jacket(design).pieces else panic("there are two panels")
  expect has_blank(a, 1030.31, 1000) and has_blank(b, 1030.31, 1000)
  expect is_near(reach(hole(a)).0, 826.09) and is_near(reach(hole(b)).1, 179.22)
  leaves: Mm = each(381.84, 718.16)
  expect hole(a, in_overlap: true).any(point => is_at(point, 1030.31, leaves))
  expect hole(b, in_overlap: true).is_empty()

  down: Mm = each(380, 720)
  on_line = hole(a).first_where(point => is_at(point, 1005.31, down)) else panic("a has no mark")
  expect on_line.label is :mark(_)
  expect hole(b).first_where(point => is_at(point, 0, down))?.label == on_line.label
}

test "panel a runs clockwise from the seam, as seen from the rear" {
  var design = Design.sample()
  design.sections[0] = Section { length: 1000, seam: 270, panels: 2 }
  design.uprights[0].offset = 60
  [a, b, ..] = Jacket(design).pieces else panic("there are two panels")
  expect is_near(reach(hole(a)).0, 390.36) and is_near(reach(hole(a)).1, 759.30)
  expect b.lines.all(line => line.role is not :hole(_) | :overlap_hole(_))
}

fn two_and_three() -> Jacket {
  var design = Design.sample()
  (design.sections[0].panels, design.sections[0].seam) = (2, 270)
  (design.sections[1].panels, design.sections[1].seam) = (3, 100)
  Jacket(design)
}

test "each panel of an oblique cone has its own shape, and meets the next" {
  panels = copy two_and_three().pieces[2..5]
  expect panels.map(piece => piece.name) == ["Cone 2a", "Cone 2b", "Cone 2c"]
  sizes: [(Mm, Mm, Mm)] = [
    (825.56, 702.79, 701.20),
    (823.83, 724.13, 709.91),
    (822.44, 734.95, 704.24),
  ]
  for at, (across, down, seam) in sizes {
    expect has_blank(panels[at], across, down, within: 0.2)
    (line, edge) = (titled(panels[at], "Seam line"), titled(panels[(at + 1) % 3], "Seam edge"))
    expect is_near(to_mm(line.marked_length()), seam) and is_near(to_mm(edge.marked_length()), seam)
    expect labels(line) == labels(edge)

    [front, rear] = line.vectors() else panic("a seam line is straight")
    widths = titled(panels[at], "Overlap")
      .measured_points()
      .map(point => to_mm((point.vector() - front).cross(rear - front) / (rear - front).length()))
    expect is_near(widths[1], 25) and is_near(widths[2], 29.69)
  }
}

test "a ring has a mark at every seam of both its sections, and every seam is listed" {
  jacket = two_and_three()
  (panel, round) = each((1, 0.0), (1, 10.0), (1, 130.0), (0, 0.0), (0, 70.0))
  across = to_mm(320.0 * tau * round / 360.0)
  mark = titled(jacket.pieces[panel], "Rear edge")
      .measured_points()
      .first_where(point => is_near(point.across, across))
    else panic("there's no mark")
  expect jacket.pieces[2..5].any(piece => labels(titled(piece, "Front edge")).has(mark.label))

  seams = tables.summary(jacket).lines().filter(row => row.contains(" seam"))
  expect seams.map(row => row.cut_text(" seam").0) == [
    "Barrel 1a to Barrel 1b",
    "Barrel 1b to Barrel 1a",
    "Cone 2a to Cone 2b",
    "Cone 2b to Cone 2c",
    "Cone 2c to Cone 2a",
    "Dome 1",
  ]
}

test "a panel that's too large is flagged by its own name, and in its own tables" {
  jacket = Jacket(wide_cone())
  expect has_blank(jacket.pieces[0], 2638.89, 1348.96, within: 0.2)
  expect has_blank(jacket.pieces[1], 2699.67, 1123.44, within: 0.2)
  expect flags_of(jacket) is [only] and only.starts_with("Cone 1a is too large")
  expect jacket.pieces.map(piece => tables.for_piece(jacket, piece).count("too large")) == [1, 0]
}

test "an overlap has to end before the next panel's seam line" {
  jacket = Jacket(Design { ..barrel(100, 300, 12), overlap: 26.17 })
  expect flags_of(jacket).is_empty()
  expect jacket.pieces.count(piece => has_blank(piece, 52.35, 300)) == 12

  crowded = Jacket(Design { ..barrel(100, 300, 12), overlap: 26.18 })
  expect faults_of(crowded) == "abcdefghijkl".char_list()
    .map(letter => "Barrel 1{letter} has no room for so wide an overlap")
}

test "a nearly flat cone, which would close into a ring, has room in two panels" {
  var design = barrel(640, 5, 1)
  design.sections[0].taper = Taper { rear_diameter: 760 }
  expect flags_of(Jacket(design)) == ["Cone 1 has no room for so wide an overlap"]

  design.sections[0].panels = 2
  jacket = Jacket(design)
  expect flags_of(jacket).is_empty()
  expect jacket.pieces.count(piece => has_blank(piece, 762.63, 394.11, within: 0.2)) == 2
}

test "rounding doesn't add up over a barrel's panels" (diameter: Diameter, panels: PanelCount) {
  jacket = Jacket(Design { ..barrel(diameter, 300, panels), overlap: 0, tolerance: 0.05 })
  girth = jacket.pieces.sum(piece => piece.blank.across)
  expect (to_float(girth) - to_float(diameter) * tau / 2.0).abs() <= 0.01
  expect jacket.faults.is_empty()
}

test "nor over a centered cone's" (sizes: [u8; 3], panels: PanelCount) {
  var design = barrel(mm(300 + Int(sizes[0])), mm(50 + Int(sizes[1])), panels)
  design.sections[0].taper = Taper { rear_diameter: mm(300 + Int(sizes[2])) }
  expect Jacket(Design { ..design, tolerance: 0.05 }).faults.is_empty()
}

// Each of these once had a ring that was at fault only because of rounding.
test "boilers in many panels meet the finest tolerance" {
  jacket = Jacket(Design { ..hilly_in_panels(each(6, 13, 31, 203)), tolerance: 0.05 })
  expect jacket.joints.all(meeting => meeting.agrees(0.05))
}

fn band_under_dome(length: Length, panels: PanelCount, seam: Bearing) -> Design {
  var design = banded(length, 400)
  design.sections[1] = Section { length, seam, panels }
  design
}

test "a panel that lies in a hole is at fault, and one underneath the boiler isn't" {
  expect faults_of(Jacket(band_under_dome(100, 12, 345)))
    == ["Barrel 2a lies in the hole of Dome 1"]
  expect faults_of(Jacket(band_under_dome(100, 12, 165)))
    == ["Barrel 2g lies in the hole of Dome 1"]
}

test "a section whose panels all have metal left is only cut through" {
  jacket = Jacket(band_under_dome(100, 4, 315))
  expect flags_of(jacket) == ["Barrel 2 is cut through by Dome 1"]
  for piece in jacket.pieces[1..5] {
    expect has_blank(piece, 527.65, 100)
    expect tables.for_piece(jacket, piece).contains("! Barrel 2 is cut through by Dome 1\n")
  }

  expect tables.summary(jacket).count("cut through") == 1
  expect faults_of(Jacket(band_under_dome(100, 1, 0))).is_empty()
}

// The corners are 120 along and 160 across from the dome's center, and its radius is 200.
test "corners that are just on the hole's edge count" {
  var design = band_under_dome(240, 6, 330)
  expect faults_of(Jacket(design)) == ["Barrel 2a lies in the hole of Dome 1"]
  match each(0..5) {
    0 => design.uprights[0].diameter -= 0.01
    1 => design.uprights[0].position += 0.01
    2 => design.uprights[0].position -= 0.01
    3 => design.uprights[0].offset += 0.01
    else => design.uprights[0].offset -= 0.01
  }

  expect faults_of(Jacket(design)).is_empty()
}

// This model looks all over each panel for metal that's outside the hole, and not just at corners.
test "a panel is at fault just when a hole leaves nothing of it" (seed: u64) {
  var design = hilly_in_panels(seed)
  for edit section in design.sections { section.length = mm(section.length.to_int(:down) / 8) }
  design.sections.insert(0, Section { length: 200 })
  design.sections.push(Section { length: 200 })
  for edit pipe in design.uprights {
    pipe.position = 200 + pipe.position.div(8, :down)
    (pipe.height, pipe.offset) = (300, pipe.offset.div(2, :down))
  }

  jacket = Jacket(design)
  var expected = List<Text>()
  for hole_piece in jacket.pieces {
    :upright(at) = hole_piece.id.part else continue
    for piece in jacket.pieces {
      :section(index) = piece.id.part else continue
      if is_all_in_hole(design, index, piece.id.panel, design.uprights[at]) {
        expected.push("{piece.name} lies in the hole of {hole_piece.name}")
      }
    }
  }

  expect faults_of(Jacket(design)).filter(fault => fault.contains("in the hole")) == expected
}

fn is_all_in_hole(design: Design, index: Size, panel: Size, pipe: Upright) -> Bool {
  (section, steps) = (design.sections[index], 8)
  front = to_float(design.sections[..index].sum(earlier => earlier.length))
  for along in 0..=steps {
    for round in 0..=steps {
      x = front + to_float(section.length) * F64(along) / F64(steps)
      turn = (F64(panel) + F64(round) / F64(steps)) / F64(section.panels)
      at = on_boiler(design, x, radians(section.seam) + tau * turn)
      from_center = (x - to_float(pipe.position)).hypot(at.y - to_float(pipe.offset))
      if at.z < circle_at(design, x).1 or from_center > to_float(pipe.diameter) / 2.0 {
        return false
      }
    }
  }

  true
}

test "two oblique cones in twelve panels each meet the finest tolerance" {
  first = Taper { rear_diameter: 1599, lie: :flat_top }
  second = Taper { rear_diameter: 1749, lie: :flat_bottom }
  jacket = Jacket(Design {
    front_diameter: 1133,
    sections: [
      Section { length: 716, panels: 12, taper: first },
      Section { length: 575, panels: 12, taper: second },
    ],
    overlap: 0,
    tolerance: 0.05,
  })

  expect flags_of(jacket).is_empty() and jacket.pieces.size == 24
  expect jacket.joints.all(meeting => meeting.difference() <= 0.05)
}

// Edges that meet are truly the same length, so only rounding could put these at fault. That's
// rare, so each boiler has many rings.
test "any row of sections in many panels meets the finest tolerance" (seed: u64) {
  set_time_limit(120s)
  var rng = random.new(seed)
  sections = List.filled_by(40, _ => Section {
    length: mm(40 + rng.below(100)),
    seam: if rng.below(4) == 0 { Degrees.units(rng.below(360_00)) } else { 180 },
    panels: if rng.below(4) == 0 { 1 + rng.below(12) } else { 12 },
    taper: if rng.below(8) == 0 {
      none
    } else {
      Taper { rear_diameter: mm(40 + rng.below(40)), lie: Lie.all[rng.below(3)] }
    },
  })

  expect faults_of(Jacket(Design { front_diameter: 60, sections, overlap: 0, tolerance: 0.05 }))
    .is_empty()
}

test "so does a hole that's cut in many pieces" (seed: u64) {
  set_time_limit(120s)
  var rng = random.new(seed)
  sections = List.filled_by(80, _ => Section {
    length: Mm.units(1_50 + rng.below(1_00)),
    seam: Degrees.units(rng.below(360_00)),
    taper: Taper { rear_diameter: mm(300 + rng.below(4)), lie: Lie.all[rng.below(3)] },
  })

  (diameter, offset) = (mm(100 + rng.below(20)), mm(rng.below(40) - 20))
  dome = Upright { kind: :dome, position: 60, diameter, height: 100, offset }
  design = Design { front_diameter: 299, sections, uprights: [dome], overlap: 0, tolerance: 0.05 }
  expect faults_of(Jacket(design)).is_empty()
}
