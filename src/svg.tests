import ./boiler { barrel }
import ./design { Design }
import ./templates { between, numbers_in, pair, templates_in }

test "the drawing is full size, and has every line of every piece" {
  expect draw(Jacket(barrel())).contains(each("width='2075.62mm'", "viewBox='0 0 2075.62 1100.00'"))

  jacket = Jacket(Design.sample())
  expect draw(jacket).count("<polyline") == jacket.pieces.sum(piece => piece.lines.size)
  expect draw(jacket).contains("points='2010.62,0.00 2010.62,1000.00' fill='none' stroke='blue'")
}

test "ticks point into the metal, from each edge and from a hole" {
  expect draw(Jacket(Design.sample())).contains(
    each(
      "M1005.31 0.00L1005.31 4.80",
      "M1005.31 1000.00L1005.31 995.20",
      "M1005.31 720.00L1005.31 724.54",
    )
  )
}

test "a mark is numbered once on each edge that has it" {
  drawing = draw(Jacket(Design.sample()))
  expect drawing.count(">14<") == 2 and drawing.count(">62<") == 2

  // This one is on the dome's seam, so it's at both ends of the foot, and in the hole.
  expect drawing.count(">61<") == 3
}

test "a piece that's too large says so" {
  var design = Design.sample()
  design.sheet.length = 2100
  drawing = draw(Jacket(design))
  expect drawing.lines().filter(line => line.contains("TOO LARGE")) is [only]
    and only.contains("Cone 2")
}

// Each line has to be drawn point for point, and each number at the tick on its own mark.
fn check_group(group: Str, piece: Piece) {
  expect group.contains(">{piece.name}: {piece.blank.across} x {piece.blank.down} mm")
  polylines = group.lines().filter(row => row.starts_with("<polyline"))
  expect polylines.size == piece.lines.size
  var marks = Set<(Int, (Mm, Mm))>()
  for index, line in piece.lines {
    drawn = between(polylines[index], "points='", "'").words().map(point => pair(point, ","))
    expect drawn == line.points.map(point => (point.across, point.down))
    expect between(polylines[index], "stroke='", "'")
      == if line.title == "Seam line" { "blue" } else { "black" }
    for point in line.points {
      if point.label is :mark(number) { marks.add((number, (point.across, point.down))) }
    }
  }

  var numbered = Set<(Int, (Mm, Mm))>()
  for printed in numbers_in(group) {
    numbered.add((printed.number, (to_mm(printed.mark.x), to_mm(printed.mark.y))))
    offset = (printed.anchor - printed.mark).abs()
    expect to_mm(max(offset.x, offset.y)) < 35
  }

  expect numbered == marks
}

test "the templates read back as the pieces, each in a place of its own on the page" (seed: u64) {
  jacket = Jacket(each(boiler.hilly(seed), boiler.hilly_in_panels(seed)))
  drawing = draw(jacket)
  (width, height) = pair(between(drawing, "viewBox='0 0 ", "'"), " ")
  expect drawing.contains("width='{width}mm' height='{height}mm'")

  groups = templates_in(drawing)
  expect groups.size == jacket.pieces.size
  var bottom: Mm = 40  // The scale bar's caption ends here.
  for index, piece in jacket.pieces {
    (left, top) = pair(groups[index].cut_text(")'>").0, " ")
    expect left > 0 and left + piece.blank.across < width and top >= bottom + 20
    bottom = top + piece.blank.down
    check_group(groups[index], piece)
  }

  expect bottom < height
}

test "the scale bar is as long as it says" {
  expect draw(Jacket(barrel())).contains(each("d='M0 0v5h100v-5'", ">100 mm: check"))
}

test "a foot's ticks point up into the dome" {
  expect draw(Jacket(Design.sample())).contains("M534.07 260.00L534.07 255.")
}
