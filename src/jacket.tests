import ./measure { Mm }
import ./pattern { Blank }

fn line_of(jacket: Jacket, piece: Size, title: Str) -> Line {
  jacket.pieces[piece].lines.first_where(line => line.title == title) else panic("no {title}")
}

fn numbers(line: Line) -> List<Int> {
  line.points.filter_map(point => if point.label is :mark(number) { number } else { none })
}

fn spots(line: Line) -> List<(Mm, Mm)> {
  line.measured_points().map(point => (point.across, point.down))
}

test "a barrel's blank is its girth and the overlap, by its length" {
  jacket = Jacket(Design.sample())
  expect jacket.pieces[0].blank == Blank { across: 2035.62, down: 1000 }
  expect spots(line_of(jacket, 0, "Seam line")) == [(2010.62, 0), (2010.62, 1000)]
  expect spots(line_of(jacket, 0, "Overlap"))
    == [(2010.62, 0), (2035.62, 0), (2035.62, 1000), (2010.62, 1000)]
}

test "with no overlap, the seam line is cut" {
  jacket = Jacket(Design { ..Design.sample(), overlap: 0 })
  expect jacket.pieces[0].blank.across == 2010.62
  expect line_of(jacket, 0, "Far seam edge").role == :outline
}

test "a cone's overlap has its stated width at the smaller end" {
  [a, b, c, d] = line_of(Jacket(Design.sample()), 1, "Overlap").measured_points()
    else panic("an overlap has four corners")
  expect ((a.vector() - b.vector()).length() - 25.0).abs() < 0.02
  expect ((c.vector() - d.vector()).length() - 25.0 * 760.0 / 640.0).abs() < 0.02
}

test "both edges of a ring have a mark at each seam, and begin and end at their own" {
  var design = Design { ..Design.sample(), tolerance: 2 }
  design.sections[1].seam = 45
  jacket = Jacket(design)
  expect numbers(line_of(jacket, 0, "Rear edge"))
    == [20, 21, 22, 23, 24, 25, 13, 14, 15, 16, 17, 18, 19, 20]
  expect numbers(line_of(jacket, 1, "Front edge"))
    == [15, 16, 17, 18, 19, 20, 21, 22, 23, 24, 25, 13, 14, 15]
}

// At the top of the cone, a twelfth of the front edge bows by 1.85 mm. Twice the marks leave a
// quarter of that.
test "a finer tolerance brings more marks" {
  coarse = Jacket(Design.sample()).joints[1]
  fine = Jacket(Design { ..Design.sample(), tolerance: 0.05 }).joints[1]
  expect (coarse.title, coarse.marks) == ("Barrel 1 to Cone 2", "13-36")
  expect fine.marks == "13-108" and fine.difference() <= 0.05 < coarse.difference()
}
