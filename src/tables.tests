import ./design { Design }

fn rows(text: Str) -> List<Text> { text.lines().map(line => line.words().list().join(" ")) }

test "a table gives each mark's place, and the step to it for dividers" {
  jacket = Jacket(Design.sample())
  expect rows(for_piece(jacket, jacket.pieces[0]))[..7] == [
    "Barrel 1: blank 2035.62 across x 1000.00 down",
    "Measure in mm from the blank's top left corner, on its outside face.",
    "",
    "Front edge (cut)",
    "Mark Across Down From last",
    "7 0.00 0.00",
    "8 167.55 0.00 167.55",
  ]
}

test "every mark and corner of every piece is in its tables" {
  var design = Design.sample()
  design.sections[0].seam = 5
  design.uprights[0].position = 950
  jacket = Jacket(design)
  for piece in jacket.pieces {
    listed = rows(for_piece(jacket, piece))
    for point in piece.lines.flat_map(line => line.points) {
      start = match point.label {
        :mark(number) => "{number}"
        :corner => "-"
        :between => continue
      }

      expect listed.any(row => row.starts_with("{start} {point.across} {point.down}"))
    }
  }
}

test "the whole report compares the edges, and flags a piece at the top and on its own page" {
  var design = Design.sample()
  design.sheet.length = 2100
  report = for_jacket(Jacket(design))
  expect report.starts_with("Sheet 2100 x 1250 mm, overlap 25 mm, tolerance 1 mm\n! Cone 2 is too")
  expect report.count("too large") == 2 and report.count("scribe, don't cut") == 3
  expect rows(report).has("Barrel 1 seam 7, 25 1000.00 1000.00 0.00")
}
