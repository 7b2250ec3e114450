import ./boiler { banded, cone, hilly_in_panels, mm }
import ./design { Section, Sheet }

test "a cone that has no room for its overlap in one panel gets two" {
  expect fewest_panels(cone(640, 760, 5), 0) == 2
}

test "no count will do if those that fit the sheet have no room for the overlap" {
  design = Design {
    front_diameter: 100,
    sections: [Section { length: 50 }],
    sheet: Sheet { length: 55, width: 55 },
  }

  expect fewest_panels(Design { ..design, overlap: 26.17 }, 0) == 11
  expect fewest_panels(Design { ..design, overlap: 27 }, 0) is none
}

// The hole takes in both rings for 37.2 degrees on either side of the top. Five panels fit the
// sheet, but one of them would go from -36 degrees to 36. Six have seams at -60, 0 and 60.
test "a count is passed over if a panel would lie in a hole" {
  var design = banded(100, 400)
  design.sheet = Sheet { length: 450, width: 450 }
  expect fewest_panels(design, 1) == 6
  expect fewest_panels(Design { ..design, uprights: [] }, 1) == 5
}

test "being cut through, and what's wrong with other pieces, don't count" {
  var design = banded(100, 400)
  design.sections[2].length = 3000
  design.uprights.push(design.uprights[0])
  expect fewest_panels(design, 1) == 1
}

test "it's the first count at which the fitter is told nothing against a panel" (
  seed: u64,
  sheet: (u8, u8),
  choice: u8,
) {
  var design = hilly_in_panels(seed)
  design.sheet = Sheet { length: mm(100 + 4 * Int(sheet.0)), width: mm(100 + Int(sheet.1)) }
  section = choice % design.sections.size
  fewest = fewest_panels(design, section)
  for count in 1..=(fewest else 12) {
    design.sections[section].panels = count
    jacket = Jacket(design)
    is_refused = jacket.flags().any(flag => {
      flag.part == :section(section)
        and ["is too large", "has no room", "lies in the hole"].any(
          start => flag.message.starts_with(start)
        )
    })

    expect is_refused == (fewest != count)
  }
}
