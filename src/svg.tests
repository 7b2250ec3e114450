import ./design { Design, Section }

const barrel = Design { front_diameter: 640, sections: [Section { length: 1000 }] }

test "the drawing is full size, and has every line of every piece" {
  expect draw(Jacket(barrel)).contains(each("width='2075.62mm'", "viewBox='0 0 2075.62 1100.00'"))

  jacket = Jacket(Design.sample())
  expect draw(jacket).count("<polyline") == jacket.pieces.sum(piece => piece.lines.size)
  expect draw(jacket).contains("points='2010.62,0.00 2010.62,1000.00' fill='none' stroke='blue'")
}

test "ticks point into the metal, from each edge and from a hole" {
  expect draw(Jacket(Design.sample())).contains(
    each(
      "M1005.31 0.00L1005.31 4.80",
      "M1005.31 1000.00L1005.31 995.20",
      "M1005.31 720.00L1005.31 724.54",
    )
  )
}

test "a mark is numbered once on each edge that has it" {
  drawing = draw(Jacket(Design.sample()))
  expect drawing.count(">14<") == 2 and drawing.count(">62<") == 2

  // This one is on the dome's seam, so it's at both ends of the foot, and in the hole.
  expect drawing.count(">61<") == 3
}

test "a piece that's too large says so" {
  var design = Design.sample()
  design.sheet.length = 2100
  drawing = draw(Jacket(design))
  expect drawing.lines().filter(line => line.contains("TOO LARGE")) is [only]
    and only.contains("Cone 2")
}
