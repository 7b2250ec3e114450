import math
import ./boiler { barrel, cone, mm }
import ./design { Lie, Section, Taper, Upright }
import ./inspect { flags_of, titled }
import ./measure { Mm }
import ./piece { Blank }

fn numbers(line: Line) -> List<Int> {
  line.points.filter_map(point => if point.label is :mark(number) { number } else { none })
}

fn spots(line: Line) -> List<(Mm, Mm)> {
  line.measured_points().map(point => (point.across, point.down))
}

test "a barrel's blank is its girth and the overlap, by its length" {
  jacket = Jacket(Design.sample())
  expect jacket.pieces[0].blank == Blank { across: 2035.62, down: 1000 }
  expect spots(titled(jacket.pieces[0], "Seam line")) == [(2010.62, 0), (2010.62, 1000)]
  expect spots(titled(jacket.pieces[0], "Overlap"))
    == [(2010.62, 0), (2035.62, 0), (2035.62, 1000), (2010.62, 1000)]
}

test "with no overlap, the seam line is cut" {
  jacket = Jacket(Design { ..Design.sample(), overlap: 0 })
  expect jacket.pieces[0].blank.across == 2010.62
  expect titled(jacket.pieces[0], "Far seam edge").role == :far_seam_edge
}

test "a cone's overlap has its stated width at the smaller end" {
  [a, b, c, d] = titled(Jacket(Design.sample()).pieces[1], "Overlap").measured_points()
    else panic("an overlap has four corners")
  expect ((a.vector() - b.vector()).length() - 25.0).abs() < 0.02
  expect ((c.vector() - d.vector()).length() - 25.0 * 760.0 / 640.0).abs() < 0.02
}

test "both edges of a ring have a mark at each seam, and begin and end at their own" {
  var design = Design { ..Design.sample(), tolerance: 3 }
  design.sections[1].seam = 45
  jacket = Jacket(design)
  expect numbers(titled(jacket.pieces[0], "Rear edge"))
    == [20, 21, 22, 23, 24, 25, 13, 14, 15, 16, 17, 18, 19, 20]
  expect numbers(titled(jacket.pieces[1], "Front edge"))
    == [15, 16, 17, 18, 19, 20, 21, 22, 23, 24, 25, 13, 14, 15]
}

// At the top of the cone, a twelfth of the front edge bows by 1.85 mm. Twice the marks leave a
// quarter of that.
test "a finer tolerance brings more marks" {
  coarse = Jacket(Design.sample()).joints[1]
  fine = Jacket(Design { ..Design.sample(), tolerance: 0.05 }).joints[1]
  expect (coarse.title, coarse.marks) == ("Barrel 1 to Cone 2", "13-36")
  expect fine.marks == "13-156" and fine.difference() <= 0.05 < coarse.difference()
}

// Each length of hole in a piece: its title, and the marks and places of its two ends.
fn holes(jacket: Jacket, piece: Size) -> List<Text> {
  jacket.pieces[piece].lines.filter(line => line.role is :hole(_) | :overlap_hole(_)).map(line => {
    (marks, places) = (numbers(line), spots(line))
    last = marks.size - 1
    "{line.title}: {marks[0]} at {places[0]} to {marks[last]} at {places[last]}"
  })
}

test "a hole in the middle of a panel is one closed curve, with the marks of the dome's foot" {
  jacket = Jacket(Design.sample())
  expect holes(jacket, 0) == ["Hole for Dome 1: 61 at (1005.31, 720.00) to 61 at (1005.31, 720.00)"]
  expect numbers(titled(jacket.pieces[0], "Hole for Dome 1"))
    == numbers(titled(jacket.pieces[2], "Foot"))
  expect holes(jacket, 1).is_empty()
  expect jacket.pieces[2].blank == Blank { across: 1093.14, down: 308.89 }
}

test "a hole that straddles the seam is cut in both edges, and in the overlap" {
  var design = Design.sample()
  design.sections[0].seam = 0
  expect holes(Jacket(design), 0).sorted() == [
    "Hole for Dome 1, in the overlap: 61 at (2010.62, 720.00) to 63 at (2035.62, 718.16)",
    "Hole for Dome 1, in the overlap: 85 at (2035.62, 381.84) to 87 at (2010.62, 380.00)",
    "Hole for Dome 1: 61 at (0.00, 720.00) to 87 at (0.00, 380.00)",
    "Hole for Dome 1: 87 at (2010.62, 380.00) to 61 at (2010.62, 720.00)",
  ]
}

test "a hole that only just crosses the seam is still cut in both edges" {
  var design = Design.sample()
  design.sections[0].seam = 32.08  // The hole reaches asin(170 / 320), which is 32.09 degrees.
  design.uprights[0].seam = 3
  cuts = holes(Jacket(design), 0).filter(cut => not cut.contains("overlap"))
  expect cuts.map(cut => (cut.count("(0.00,"), cut.count("(2010.62,"))).sorted() == [(0, 2), (2, 0)]
}

test "a hole that straddles a ring is cut in both sections" {
  var design = Design.sample()
  design.sections[1].taper = none
  design.uprights[0].position = 1000
  jacket = Jacket(design)
  expect holes(jacket, 0)
    == ["Hole for Dome 1: 49 at (1184.53, 1000.00) to 73 at (826.09, 1000.00)"]
  expect holes(jacket, 1) == ["Hole for Dome 1: 73 at (826.09, 0.00) to 49 at (1184.53, 0.00)"]
}

test "an upright that can't stand has no pattern and no hole" {
  var design = Design.sample()
  design.uprights[0].position = 100
  jacket = Jacket(design)
  expect jacket.faults == [Flag { part: :upright(0), message: "runs past the end of the boiler" }]
  expect jacket.pieces.size == 2 and holes(jacket, 0).is_empty()
}

test "a piece is flagged when its overlap takes it past the end of the sheet" {
  var design = Design.sample()
  design.sections[1].taper = none
  design.sections[1].length = 1250.01
  design.sheet.length = 2035.62
  second = "Barrel 2 is too large for the sheet: it needs 2035.62 x 1250.01"
  expect flags_of(Jacket(design)) == [second]

  design.sheet.length = 2035.61
  expect flags_of(Jacket(design))
    == ["Barrel 1 is too large for the sheet: it needs 2035.62 x 1000.00", second]
}

test "uprights may touch, but not run into each other" {
  var design = Design.sample()
  design.uprights.push(Upright {
    kind: :pipe,
    position: 710,
    offset: 120,
    diameter: 60,
    height: 99,
  })

  expect flags_of(Jacket(design)).is_empty()
  design.uprights[1].offset = 119.99
  expect flags_of(Jacket(design)) == ["Pipe 2 runs into Dome 1"]
}

test "any two uprights can run into each other" {
  var design = Design.sample()
  for position in [100, 200, 300] {
    design.uprights.push(Upright { kind: :pipe, position: mm(position), diameter: 60, height: 99 })
  }

  expect flags_of(Jacket(design)).is_empty()
  (earlier, later) = each((1, 2), (1, 3), (2, 3))
  design.uprights[later].position = design.uprights[earlier].position + 10
  expect flags_of(Jacket(design)) == ["Pipe {later + 1} runs into Pipe {earlier + 1}"]
}

// Sizes are in steps of 20, so that uprights often just touch a ring.
test "a section is flagged for each upright that's over the whole of its length" (
  sections: [(u8, Lie?); 4],
  uprights: [(u8, u8, i8); 3],
) {
  design = Design {
    front_diameter: 900,
    sections: sections.map(((length, lie)) => Section {
      length: mm(20 * (1 + length % 8)),
      taper: lie.map(chosen => Taper { rear_diameter: mm(900 + Int(length)), lie: chosen }),
    }),
    uprights: uprights.map(((position, radius, offset)) => Upright {
      kind: :pipe,
      position: mm(20 * Int(position % 24)),
      diameter: mm(40 * Int(1 + radius % 8)),
      height: 400,
      offset: mm(2 * Int(offset)),
    }),
    tolerance: 50,
  }

  var expected = List<Text>(), front: Mm = 0
  for index, section in design.sections {
    stations = List.filled_by(section.length.to_int(:down) + 1, step => front + mm(step))
    for at, pipe in design.uprights {
      if stations.all(station => (station - pipe.position).abs() * 2 <= pipe.diameter) {
        expected.push("{design.name_of(:section(index))} is cut through by Pipe {at + 1}")
      }
    }

    front += section.length
  }

  expect flags_of(Jacket(design)).filter(flag => flag.contains("cut through")) == expected
}

test "a nearly flat cone has no room for an overlap" {
  var design = Design.sample()
  design.sections[1].length = 5
  expect flags_of(Jacket(design)) == ["Cone 2 has no room for so wide an overlap"]
  design.overlap = each(0, 6)
  expect flags_of(Jacket(design)).is_empty()
}

test "nor has one that narrows, at the front of the boiler" {
  design = Design { ..cone(760, 640, 5), overlap: 500 }
  expect flags_of(Jacket(design)) == ["Cone 1 has no room for so wide an overlap"]
}

test "an overlap can't go right round a barrel" {
  design = Design { ..barrel(100, 300), overlap: 314.15 }
  expect flags_of(Jacket(design)).is_empty()
  expect flags_of(Jacket(Design { ..design, overlap: 314.16 }))
    == ["Barrel 1 has no room for so wide an overlap"]
}

test "edges that differ by more than the tolerance are a fault" {
  meeting = Joint { ..Jacket(Design.sample()).joints[0], lengths: (100, 101), stray: 0 }
  expect disagreements([meeting], 1).is_empty()
  expect disagreements([meeting], 0.99)
    == [Flag { part: :section(0), message: "can't meet the tolerance at marks 1-12" }]
}

// Measures the lines with this title, from mark to mark, on all these pieces.
fn ruler(pieces: [Piece], title: Str) -> F64 {
  var length = 0.0
  for piece in pieces {
    for line in piece.lines.filter(line => line.title == title) {
      marks = line.points.filter(point => point.label is :mark(_))
      for index in 1..marks.size {
        length += (marks[index].vector() - marks[index - 1].vector()).length()
      }
    }
  }

  length
}

test "there's a joint for each meeting and each end, with the lengths that a ruler finds" (
  seed: u64,
) {
  design = each(boiler.hilly(seed), boiler.hilly_in_panels(seed))
  jacket = Jacket(design)
  last = design.sections.size - 1
  girths = [0, last + 1].map(ring => math.pi * measure.to_float(design.ring_diameter(ring)))
  var expected = Map<Text, (F64, F64)>()
  for part in design.parts() {
    (name, own) = (design.name_of(part), jacket.pieces.filter(piece => piece.id.part == part))
    for at, piece in own {
      next = own[(at + 1) % own.size]
      title = if own.size == 1 { "{name} seam" } else { "{piece.name} to {next.name} seam" }
      line = ruler([piece], "Seam line") + ruler([piece], "Far seam edge")
      expected[title] = (ruler([next], "Seam edge"), line)
    }

    if own.is_empty() { continue }
    :section(index) = part else {
      hole = ruler(jacket.pieces, "Hole for {name}")
      expected["{name} to its hole"] = (ruler(own, "Foot"), hole)
      continue
    }

    (front, rear) = (ruler(own, "Front edge"), ruler(own, "Rear edge"))
    if index == 0 { expected["{name} front end"] = (front, girths[0]) }
    if index == last {
      expected["{name} rear end"] = (rear, girths[1])
    } else {
      behind: Part = :section(index + 1)
      next = jacket.pieces.filter(piece => piece.id.part == behind)
      expected["{name} to {design.name_of(behind)}"] = (rear, ruler(next, "Front edge"))
    }
  }

  expect jacket.joints.map(meeting => meeting.title).sorted() == expected.keys().sorted()
  for meeting in jacket.joints {
    (one, other) = expected[meeting.title]
    expect meeting.lengths == (to_mm(one), to_mm(other))
  }
}

test "straight lines between the marks stay within the tolerance of every curve" (seed: u64) {
  tolerance: Tolerance = each(0.1, 1)
  jacket = Jacket(Design { ..each(boiler.hilly(seed), boiler.hilly_in_panels(seed)), tolerance })
  for line in jacket.pieces.flat_map(piece => piece.lines) {
    expect to_mm(line.stray()) <= tolerance
  }
}

test "a hole gets more marks than its foot needs, if it's the one that strays" {
  step = Section { length: 40, taper: Taper { rear_diameter: 900 } }
  var design = Design.sample()
  design.sections = [Section { length: 530 }, step, Section { length: 500 }]
  design.tolerance = mm(each(1..30))
  for line in Jacket(design).pieces.flat_map(piece => piece.lines) {
    if line.role is :hole(_) { expect to_mm(line.stray()) <= design.tolerance }
  }
}

test "a joint lists the numbers that are on its edges" {
  jacket = Jacket(Design.sample())
  (title, piece, edge) =
    each(("Barrel 1 to Cone 2", 0, "Rear edge"), ("Dome 1 to its hole", 2, "Foot"))
  marks = numbers(titled(jacket.pieces[piece], edge)).sorted()
  expect jacket.joints.first_where(meeting => meeting.title == title)?.marks
    == "{marks[0]}-{marks[marks.size - 1]}"
}

test "a dome's overlap follows a step in the boiler" {
  step = Section { length: 20, taper: Taper { rear_diameter: 760, lie: :flat_bottom } }
  dome = Upright { kind: :dome, position: 1000, diameter: 340, height: 300, seam: 90 }
  sections: List<Section> = [Section { length: 1000 }, step, Section { length: 500 }]
  jacket = Jacket(Design { front_diameter: 640, sections, uprights: [dome], overlap: 40 })
  expect to_mm(titled(jacket.pieces[3], "Overlap").stray()) <= 1
}
