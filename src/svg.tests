import vectors { Vec2, vec2 }
import ./boiler { barrel, sample_with }
import ./design { Design, Lie, Section, Taper, Upright }
import ./measure { Bearing, PanelCount, to_float }

test "the drawing is full size, and has every line of every piece" {
  expect draw(Jacket(barrel())).contains(each("width='2075.62mm'", "viewBox='0 0 2075.62 1100.00'"))

  jacket = Jacket(Design.sample())
  expect draw(jacket).count("<polyline") == jacket.pieces.sum(piece => piece.lines.size)
  expect draw(jacket).contains("points='2010.62,0.00 2010.62,1000.00' fill='none' stroke='blue'")
}

test "ticks point into the metal, from each edge and from a hole" {
  expect draw(Jacket(Design.sample())).contains(
    each(
      "M1005.31 0.00L1005.31 4.80",
      "M1005.31 1000.00L1005.31 995.20",
      "M1005.31 720.00L1005.31 724.54",
    )
  )
}

test "a mark is numbered once on each edge that has it" {
  drawing = draw(Jacket(Design.sample()))
  expect drawing.count(">14<") == 2 and drawing.count(">62<") == 2

  // This one is on the dome's seam, so it's at both ends of the foot, and in the hole.
  expect drawing.count(">61<") == 3
}

test "a piece that's too large says so" {
  var design = Design.sample()
  design.sheet.length = 2100
  drawing = draw(Jacket(design))
  expect drawing.lines().filter(line => line.contains("TOO LARGE")) is [only]
    and only.contains("Cone 2")
}

// What's between `before` and the next `after`.
fn between(text: Str, before: Str, after: Str) -> Text {
  (_, some(rest)) = text.cut_text(before) else panic("no {before} in {text}")
  rest.cut_text(after).0
}

fn pair(text: Str, separator: Str) -> (Mm, Mm) {
  [some(first), some(second)] =
    text.split_text(separator).map(number => Mm.read(number)) else panic("{text} isn't a pair")
  (first, second)
}

// Each line has to be drawn point for point, and each number at the tick on its own mark.
fn check_group(group: Str, piece: Piece) {
  expect group.contains(">{piece.name}: {piece.blank.across} x {piece.blank.down} mm")
  polylines = group.lines().filter(row => row.starts_with("<polyline"))
  expect polylines.size == piece.lines.size
  var marks = Set<(Int, (Mm, Mm))>()
  for index, line in piece.lines {
    drawn = between(polylines[index], "points='", "'").words().map(point => pair(point, ","))
    expect drawn == line.points.map(point => (point.across, point.down))
    expect between(polylines[index], "stroke='", "'")
      == if line.title == "Seam line" { "blue" } else { "black" }
    for point in line.points {
      if point.label is :mark(number) { marks.add((number, (point.across, point.down))) }
    }
  }

  var numbered = Set<(Int, (Mm, Mm))>()
  for mark in group.split_text("<path d='M").list()[1..] {
    tick = pair(mark.cut('L').0, " ")
    number = between(mark, "fill='blue'>", "<").to_int() else panic("a tick has no number")
    numbered.add((number, tick))
    (x, y) = pair(between(mark, "<text x='", "' font-size"), "' y='")
    expect max((x - tick.0).abs(), (y - tick.1).abs()) < 35
  }

  expect numbered == marks
}

test "the templates read back as the pieces, each in a place of its own on the page" (seed: u64) {
  jacket = Jacket(each(boiler.hilly(seed), boiler.hilly_in_panels(seed)))
  drawing = draw(jacket)
  (width, height) = pair(between(drawing, "viewBox='0 0 ", "'"), " ")
  expect drawing.contains("width='{width}mm' height='{height}mm'")

  // The first group is the scale bar, whose caption ends 40 mm down.
  groups = drawing.split_text("<g transform='translate(").list()[2..]
  expect groups.size == jacket.pieces.size
  var bottom: Mm = 40
  for index, piece in jacket.pieces {
    (left, top) = pair(groups[index].cut_text(")'>").0, " ")
    expect left > 0 and left + piece.blank.across < width and top >= bottom + 20
    bottom = top + piece.blank.down
    check_group(groups[index], piece)
  }

  expect bottom < height
}

test "the scale bar is as long as it says" {
  expect draw(Jacket(barrel())).contains(each("d='M0 0v5h100v-5'", ">100 mm: check"))
}

test "a foot's ticks point up into the dome" {
  expect draw(Jacket(Design.sample())).contains("M534.07 260.00L534.07 255.")
}

fn group_for(jacket: Jacket, piece: Size) -> Text {
  draw(jacket).split_text("<g transform='translate(").list()[piece + 2]
}

// Where each number's middle is, and the mark whose tick it goes with.
fn numbers_in(group: Str) -> List<(Vec2<F64>, Vec2<F64>)> {
  group.split_text("<path d='M").list()[1..].map(mark => {
    tick = pair(mark.cut('L').0, " ")
    (x, baseline) = pair(between(mark, "<text x='", "' font-size"), "' y='")
    size = between(mark, "font-size='", "'").to_float() else panic("a number has a size")
    (vec2(to_float(x), to_float(baseline) - 0.35 * size), vec2(to_float(tick.0), to_float(tick.1)))
  })
}

test "on a narrow band, the front edge's numbers aren't printed by the rear edge" {
  band = barrel(length: 20)
  jacket = Jacket(band)
  for (number, mark) in numbers_in(group_for(jacket, 0)) { expect (number.y - mark.y).abs() < 10.0 }
}

fn distance_to(line: Line, at: Vec2<F64>) -> F64 {
  var nearest = F64.infinity()
  for index in 1..line.points.size {
    (start, end) = (line.points[index - 1].vector(), line.points[index].vector())
    nearest = min(nearest, pattern.distance_to_segment(at, start, end))
  }

  nearest
}

// A hole's edge is one cut, though it's drawn as two lines where it runs on into the overlap.
fn is_one_cut(line: Line, other: Line) -> Bool {
  line == other or match (line.role, other.role) {
    (:hole(_), :overlap_hole(_)) | (:overlap_hole(_), :hole(_)) => {
      line.points.first() == other.points.last() or line.points.last() == other.points.first()
    }
    else => false
  }
}

// A band, a step and a barrel, with a short pipe near its edge and another near that.
fn check_strips(widths: [u8; 5], growth: i8, lie: Lie, seam: Bearing, panels: PanelCount) {
  [band, step, land, gap, height] =
    widths.map(width => boiler.mm(8 + width % 40)) else panic("there are five")
  taper = Taper { rear_diameter: boiler.mm(640 + growth / 4), lie }
  pipe = Upright { kind: :pipe, position: band + step + land + 100, diameter: 200, height }
  jacket = Jacket(Design {
    ..barrel(),
    sections: [
      Section { length: band, seam, panels },
      Section { length: step, panels, taper },
      Section { length: 600, panels },
    ],
    uprights: [pipe, Upright { ..pipe, position: pipe.position + 200 + gap }],
  })

  expect jacket.pieces.size == 3 * panels + 2
  groups = draw(jacket).split_text("<g transform='translate(").list()[2..]
  for index, piece in jacket.pieces {
    marked = piece.lines.filter(line => not line.role.is_seam())
    for (number, mark) in numbers_in(groups[index]) {
      nearest = marked.min_by(line => distance_to(line, number)) else panic("a piece has edges")
      expect marked.any(line => is_one_cut(line, nearest) and distance_to(line, mark) < 0.01)
    }
  }
}

test "on any strip from 8 mm wide, the line nearest to a number is the one that it marks" (
  widths: [u8; 5],
  growth: i8,
  lie: Lie,
  seam: Bearing,
  count: PanelCount,
) {
  check_strips(widths, growth, lie, seam, each(1, count))
}

test "so it is where two marks crowd each other in a slanting corner" {
  check_strips([0; 5], 32, :flat_top, 0.07, 10)
}

test "numbers are full size where there's room, even where a hole bites into an edge" {
  jacket = Jacket(sample_with(each(550, 1000)))
  for piece in 0..2 {
    for (number, mark) in numbers_in(group_for(jacket, piece)) {
      expect (number - mark).length() > 10.0
    }
  }
}
