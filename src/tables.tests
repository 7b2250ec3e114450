import ./boiler
import ./design { Design }
import ./measure { to_float }

fn rows(text: Str) -> List<Text> { text.lines().map(line => line.words().list().join(" ")) }

test "a table gives each mark's place, and the step to it for dividers" {
  jacket = Jacket(Design.sample())
  expect rows(for_piece(jacket, jacket.pieces[0]))[..7] == [
    "Barrel 1: blank 2035.62 across x 1000.00 down",
    "Measure in mm from the blank's top left corner, on its outside face.",
    "",
    "Front edge (cut)",
    "Mark Across Down From last",
    "7 0.00 0.00",
    "8 167.55 0.00 167.55",
  ]
}

test "every mark and corner of every piece is in its tables" {
  var design = Design.sample()
  design.sections[0].seam = 5
  design.uprights[0].position = 950
  jacket = Jacket(design)
  for piece in jacket.pieces {
    listed = rows(for_piece(jacket, piece))
    for point in piece.lines.flat_map(line => line.points) {
      start = match point.label {
        :mark(number) => "{number}"
        :corner => "-"
        :between => continue
      }

      expect listed.any(row => row.starts_with("{start} {point.across} {point.down}"))
    }
  }
}

test "a dome's overlap has a point in its table where it crosses a ring" {
  var design = Design.sample()
  (design.uprights[0].position, design.uprights[0].seam) = (1000, 85)
  jacket = Jacket(design)
  (_, some(overlap)) = for_piece(jacket, jacket.pieces[2]).cut_text("Overlap (cut)")
    else panic("the dome has an overlap")
  expect rows(overlap).any(row => row.starts_with("- 1082.98 308.89"))
}

test "the whole report compares the edges, and flags a piece at the top and on its own page" {
  var design = Design.sample()
  design.sheet.length = 2100
  report = for_jacket(Jacket(design))
  expect report.starts_with("Sheet 2100 x 1250 mm, overlap 25 mm, tolerance 1 mm\n! Cone 2 is too")
  expect report.count("too large") == 2 and report.count("scribe, don't cut") == 3
  expect rows(report).has("Barrel 1 seam 7, 25 1000.00 1000.00 0.00")
}

// A line's table has to give its marks and corners in order, and nothing else.
fn check_table(listed: [Text], line: Line) {
  action = if line.title == "Seam line" { "scribe, don't cut" } else { "cut" }
  points = line.points.filter(point => point.label is not :between)
  expect listed[0] == "{line.title} ({action})" and listed.size == points.size + 2
  for index, point in points {
    cells = listed[index + 2].words().list()
    name = if point.label is :mark(number) { "{number}" } else { "-" }
    expect cells[..3].join(" ") == "{name} {point.across} {point.down}"
    expect cells.size == if index == 0 { 3 } else { 4 }
    if index > 0 {
      (across, down) =
        (point.across - points[index - 1].across, point.down - points[index - 1].down)
      step = cells[3].to_float() else panic("{cells[3]} isn't a number")
      expect (step - to_float(across).hypot(to_float(down))).abs() < 0.00501
    }
  }
}

test "the whole report reads back as the joints, and as every line of every piece" (seed: u64) {
  jacket = Jacket(each(boiler.hilly(seed), boiler.hilly_in_panels(seed)))
  pages = for_jacket(jacket).split_text("\n{"=".repeat(70)}\n").list()
  expect pages.size == jacket.pieces.size + 1
  for joint in jacket.joints {
    (one, other) = joint.lengths
    expect rows(pages[0]).has("{joint.title} {joint.marks} {one} {other} {(one - other).abs()}")
  }

  for index, piece in jacket.pieces {
    blocks = pages[index + 1].split_text("\n\n").map(block => rows(block))
    expect blocks[0][0]
      == "{piece.name}: blank {piece.blank.across} across x {piece.blank.down} down"
    expect blocks.size == piece.lines.size + 1
    for at, line in piece.lines { check_table(blocks[at + 1], line) }
  }
}
