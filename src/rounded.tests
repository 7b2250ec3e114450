// Reads rounded tables as the fitter does, from their text alone.
import math { pi }
import random
import vectors { Vec2, vec2 }
import ./boiler { barrel, hilly, hilly_in_panels, mm }
import ./design { Design, Lie, Section, Sheet, Taper, Upright }
import ./fitting
import ./inspect { faults_of }
import ./jacket { Jacket }
import ./measure { Degrees, Mm, RoundTo, to_float }
import ./svg
import ./tables

data Row { mark: Text, across: Text, down: Text, from_last: Text }
data Table { title: Text, rows: List<Row> }
data Page { heading: List<Text>, tables: List<Table> }

fn read_table(block: Str) -> Table {
  lines = block.lines()
  rows = lines[2..].map(line => {
    cells = line.words().list()
    Row { mark: cells[0], across: cells[1], down: cells[2], from_last: cells.get(3) else "" }
  })

  Table { title: lines[0].cut_text(" (").0, rows }
}

fn pages_of(jacket: Jacket) -> List<Page> {
  tables.for_jacket(jacket).split_text("\n{"=".repeat(70)}\n").list()[1..].map(page => {
    blocks = page.split_text("\n\n").list()
    heading = blocks[0].lines().map(line => "{line}")
    Page { heading, tables: blocks[1..].map(block => read_table(block)) }
  })
}

fn Page.rows(self, title: Str) -> List<Row> {
  @tables.filter(table => table.title == title).flat_map(table => table.rows)
}

fn Page.spots(self, title: Str) -> List<Text> { @rows(title).map(row => "{row.across} {row.down}") }

fn number(cell: Str) -> Mm { Mm.read(cell) else panic("{cell} isn't a number") }

fn page_of(design: Design) -> Page { pages_of(Jacket(design))[0] }

test "a barrel's tables are in whole millimeters, and its template isn't" {
  page = page_of(Design { ..barrel(), round_to: 1 })
  expect page.heading[..2]
    == ["Barrel 1: blank 2036 across x 1000 down", "Figures are rounded to 1 mm."]
  front = page.rows("Front edge")
  expect front.map(row => row.across).join(" ")
    == "0 168 335 503 670 838 1005 1173 1340 1508 1676 1843 2011"
  expect front[1..5].map(row => row.from_last) == ["168", "167", "168", "167"]
  expect page.spots("Seam line") == ["2011 0", "2011 1000"]
  expect page.spots("Overlap") == ["2011 0", "2036 0", "2036 1000", "2011 1000"]
  expect svg.draw(Jacket(Design { ..barrel(), round_to: 1 }))
    .contains(each("Barrel 1: 2036 x 1000 mm", "points='2010.62,0.00 2010.62,1000.00'"))
}

test "at a half and at a tenth, they have one decimal" {
  (design, blank, figures) = each(
    (Design { ..barrel(), round_to: 0.5 }, "2036.0 across x 1000.0 down", "167.5 2010.5 2035.5"),
    (Design { ..barrel(), round_to: 0.1 }, "2035.7 across x 1000.0 down", "167.6 2010.6 2035.6"),
  )
  page = page_of(design)
  expect page.heading[0] == "Barrel 1: blank {blank}"
  expect ["Front edge", "Seam line", "Overlap"].map(title => page.rows(title)[1].across).join(" ")
    == figures
}

test "each of two panels is rounded, and nothing is flagged" {
  jacket = Jacket(Design { ..barrel(850, 1000, 2), round_to: 1 })
  expect jacket.flags().is_empty()
  page = pages_of(jacket)[each(0, 1)]
  expect page.heading[0].ends_with("blank 1361 across x 1000 down")
  expect page.spots("Overlap") == ["1335 0", "1360 0", "1360 1000", "1335 1000"]
  expect page.spots("Seam line") == ["1335 0", "1335 1000"]
}

test "so are a dome and its hole" {
  jacket =
    Jacket(Design { ..barrel(), round_to: 1, uprights: Design.sample().uprights, tolerance: 5 })
  [shell, dome] = pages_of(jacket) else panic("there are two pieces")
  across = shell.rows("Hole for Dome 1").map(row => number(row.across))
  down = shell.rows("Hole for Dome 1").map(row => number(row.down))
  expect across.min() == 826 and across.max() == 1185 and down.min() == 380 and down.max() == 720
  expect dome.heading[0] == "Dome 1: blank 1094 across x 309 down"
  expect dome.spots("Seam line") == ["1068 0", "1068 260"] and jacket.flags().is_empty()
}

test "and so is a cone" {
  cone = Section { length: 700, taper: Taper { rear_diameter: 760 } }
  page = page_of(Design { ..barrel(), round_to: 1, sections: [cone], overlap: 0, tolerance: 5 })
  expect page.heading == [
    "Cone 1: blank 2360 across x 837 down",
    "Figures are rounded to 1 mm.",
    "Measure in mm from the blank's top left corner, on its outside face.",
  ]

  expect page.spots("Seam edge") == ["186 0", "0 677"]
  expect page.rows("Seam edge")[1].from_last == "702"
  front = page.spots("Front edge")
  expect front[front.size / 2] == "1180 134"
}

test "it's the rounded blank that has to fit the sheet" {
  sheet = Sheet { length: 2035.99 }
  jacket = Jacket(Design { ..barrel(), round_to: 1, sheet })
  expect jacket.flags().map(flag => flag.message)
    == ["is too large for the sheet: it needs 2036 x 1000"]
  expect fitting.fewest_panels(jacket.design, 0) == 2
  expect Jacket(Design { ..barrel(), round_to: 0.1, sheet }).flags().is_empty()
  expect Jacket(Design { ..barrel(), round_to: 1, sheet: Sheet { length: 2036 } })
    .flags()
    .is_empty()
}

// A printed figure, which has to be a multiple, with the right decimals.
fn multiple(cell: Str, step: Mm) -> Mm {
  expect cell.cut('.').1?.size == if step == 1 { none } else { 1 }
  expect number(cell).units % step.units == 0
  number(cell)
}

fn check_page(page: Page, exact: Page, step: Mm) {
  (words, exact_words) = (page.heading[0].words().list(), exact.heading[0].words().list())
  (width, height) = (multiple(words[3], step), multiple(words[6], step))
  expect 0 <= width - number(exact_words[3]) < step and 0 <= height - number(exact_words[6]) < step
  expect page.tables.map(table => table.title) == exact.tables.map(table => table.title)
  for at, table in page.tables {
    expect table.rows.map(row => row.mark) == exact.tables[at].rows.map(row => row.mark)
    for index, row in table.rows {
      (across, down) = (multiple(row.across, step), multiple(row.down, step))
      true_row = exact.tables[at].rows[index]
      expect 0 <= across <= width and (across - number(true_row.across)).abs() < step
      expect 0 <= down <= height and (down - number(true_row.down)).abs() < step
      if index == 0 { continue }
      last = table.rows[index - 1]
      apart = to_float(across - number(last.across)).hypot(to_float(down - number(last.down)))
      expect (to_float(multiple(row.from_last, step)) - apart).abs() <= to_float(step) / 2.0
    }
  }
}

// What a template draws, without its heading or its place on the page.
fn shapes(jacket: Jacket) -> List<Text> {
  svg.draw(jacket)
    .lines()
    .filter(line => line.starts_with("<polyline") or line.contains("'blue'"))
    .map(line => "{line}")
}

test "every figure is a multiple, near its true one and on the blank, and all else stays" (
  seed: u64,
) {
  design = each(hilly(seed), hilly_in_panels(seed))
  step: RoundTo = each(0.1, 0.5, 1)
  (jacket, exact) = (Jacket(Design { ..design, round_to: step }), Jacket(design))
  (pages, exact_pages) = (pages_of(jacket), pages_of(exact))
  expect pages.size == exact_pages.size
  for index, page in pages { check_page(page, exact_pages[index], step) }
  expect shapes(jacket) == shapes(exact)
  expect tables.summary(jacket).cut_text("\n\n").1 == tables.summary(exact).cut_text("\n\n").1
}

fn Row.at(self) -> Vec2<F64> { vec2(to_float(number(@across)), to_float(number(@down))) }

fn Page.name(self) -> Str { @heading[0].cut(':').0 }

// The length of the lines with this title, on all these pages.
fn ruler(pages: [Page], title: Str) -> F64 {
  pages.flat_map(page => page.tables).filter(table => table.title == title).sum(table => {
    points = table.rows.map(row => row.at())
    List.filled_by(points.size - 1, at => (points[at + 1] - points[at]).length()).sum()
  })
}

// How far the overlap's far edge is past the seam line, at its nearer end.
fn overlap_width(page: Page, is_upright: Bool) -> F64 {
  [start, end] = page.rows("Seam line").map(row => row.at()) else panic("it has two ends")
  outline = page.rows("Overlap").map(row => row.at())
  far = if is_upright { 1 } else { outline.size / 2 - 1 }
  widths = [far, far + 1].map(at => (outline[at] - start).cross(end - start))
  if start == end { 0.0 } else { min(widths[0], widths[1]) / (end - start).length() }
}

// The overlap that's asked for, or the first above it that the fitter's rule can read.
fn made_up(design: Design) -> Mm {
  var overlap: Mm = design.overlap
  while overlap.units % design.round_to.units != 0 { overlap += 0.01 }
  overlap
}

// Whether the jacket that's marked out from these tables would go together, with its full overlaps.
fn is_sound(design: Design, pages: [Page]) -> Bool {
  var pairs = List<(F64, F64)>(), ring = pi * to_float(design.front_diameter)
  for part in design.parts() {
    names = design.pieces().filter(id => id.part == part).map(id => design.piece_name(id))
    own = pages.filter(page => names.has(page.name()))
    for at, page in own {
      line = ruler([page], "Seam line") + ruler([page], "Far seam edge")
      pairs.push((line, ruler([own[(at + 1) % own.size]], "Seam edge")))
      if design.overlap > 0
          and overlap_width(page, part is :upright(_)) < to_float(made_up(design)) - 0.009 {
        return false
      }
    }

    if part is :upright(_) {
      pairs.push((ruler(own, "Foot"), ruler(pages, "Hole for {names[0]}")))
    } else {
      pairs.push((ring, ruler(own, "Front edge")))
      ring = ruler(own, "Rear edge")
    }
  }

  pairs.push((ring, pi * to_float(design.ring_diameter(design.sections.size))))
  pairs.all(((one, other)) => (measure.to_mm(one) - measure.to_mm(other)).abs() <= design.tolerance)
}

// A boiler like a real engine's, in odd sizes, which has no fault until it's rounded.
fn engine(seed: u64) -> Design {
  var rng = random.new(seed)
  sections = List.filled_by(3, _ => Section {
    length: Mm.units(500_00 + rng.below(600_00)),
    seam: Degrees.units(rng.below(360_00)),
    panels: if rng.below(2) == 0 { 1 } else { 1 + rng.below(12) },
    taper: if rng.below(2) == 0 {
      none
    } else {
      Taper { rear_diameter: mm(700 + rng.below(300)), lie: Lie.all[rng.below(3)] }
    },
  })

  uprights = List.filled_by(2, index => Upright {
    kind: :dome,
    position: mm(300 + 700 * index + rng.below(300)),
    diameter: mm(50 + rng.below(300)),
    height: mm(200 + rng.below(100)),
    offset: mm(rng.below(100) - 50),
    seam: Degrees.units(rng.below(360_00)),
  })

  overlaps: [Mm; 5] = [0, 25, 25, 25.4, 12.7]
  overlap = overlaps[rng.below(5)]
  Design { front_diameter: mm(700 + rng.below(300)), sections, uprights, overlap }
}

test "rounded tables are at fault just when what's marked out from them wouldn't be sound" (
  seed: u64,
) {
  design = Design { ..engine(seed), tolerance: each(0.3, 1), round_to: each(0.1, 0.5, 1) }
  jacket = Jacket(design)
  expect jacket.faults.is_empty() == is_sound(design, pages_of(jacket))
}

test "it's a fault if no multiple is within the tolerance" {
  expect faults_of(Jacket(Design { ..barrel(), round_to: 1, tolerance: 0.38 })).is_empty()
  expect faults_of(Jacket(Design { ..barrel(), round_to: 1, tolerance: 0.37 })).first()
    == "Barrel 1 misses the tolerance at marks 1-12 when rounded to 1 mm: the edges differ by 0.38"
}

// The seam line is at 2010.62, and the far edge at 2035.62 or 2036.62.
test "an overlap is made up even if it's nearer to the multiple below, and its seam line stays" {
  (design, seam, far) = each(
    (Design { ..barrel(), round_to: 1, overlap: 24.8 }, "2011", "2036"),
    (Design { ..barrel(), round_to: 1, overlap: 25.3 }, "2011", "2037"),
    (Design { ..barrel(), round_to: 1, overlap: 25.9 }, "2011", "2037"),
  )
  page = page_of(design)
  expect page.spots("Overlap") == ["{seam} 0", "{far} 0", "{far} 1000", "{seam} 1000"]
  expect page.spots("Seam line") == ["{seam} 0", "{seam} 1000"]
  expect page.spots("Front edge").last() == "{seam} 0" and faults_of(Jacket(design)).is_empty()
}

test "every overlap of an engine keeps its width" (seed: u64) {
  design = Design { ..engine(seed), round_to: each(0.1, 0.5, 1) }
  if design.overlap == 0 { return }
  for page in pages_of(Jacket(design)) {
    expect overlap_width(page, page.name().starts_with("Dome")) >= to_float(made_up(design)) - 0.009
  }
}

fn in_panels(counts: [Int], round_to: RoundTo) -> Design {
  Design { ..barrel(), round_to, sections: counts.map(panels => Section { length: 500, panels }) }
}

// Each is 167.55 wide. At 168 they'd be 2016 round, and the girth is 2010.62.
test "just enough of twelve panels are rounded down to bring their ring within the tolerance" {
  design = in_panels([12], 1)
  lines = pages_of(Jacket(design)).map(page => page.spots("Seam line").join(", "))
  expect lines.count(line => line == "167 0, 167 500") == 5
  expect lines.count(line => line == "168 0, 168 500") == 7 and faults_of(Jacket(design)).is_empty()
}

test "so they are all along a row of barrels" {
  design = in_panels([each(1, 12), 12, 12, 12, each(1, 7)], each(0.1, 0.5, 1))
  expect faults_of(Jacket(design)).is_empty() and is_sound(design, pages_of(Jacket(design)))
}

test "an overlap in inches leaves twelve panels a way to make up the girth" {
  design = Design { ..in_panels([12], 1), overlap: 25.4 }
  expect faults_of(Jacket(design)).is_empty() and is_sound(design, pages_of(Jacket(design)))
  expect faults_of(Jacket(Design { ..design, round_to: 0.1 })).is_empty()
}

test "engines with the usual overlap and tolerance can be rounded" {
  design = Design { ..engine(u64(each(0..40))), overlap: 25, round_to: each(0.1, 0.5, 1) }
  expect faults_of(Jacket(design)).is_empty()
}

fn to_nearest(cell: Str, step: Mm) -> Text {
  "{step * ((2 * number(cell).units + step.units) / (2 * step.units))}"
}

fn figures(pages: [Page]) -> List<(Mm, Mm)> {
  pages
    .flat_map(page => page.tables)
    .flat_map(table => table.rows)
    .map(row => (number(row.across), number(row.down)))
}

fn unrounded(design: Design) -> Jacket {
  Jacket(Design { ..design, overlap: made_up(design), round_to: 0.01 })
}

test "every figure is the nearest, if that makes a sound jacket" (seed: u64) {
  step: RoundTo = each(0.1, 0.5, 1)
  design = Design { ..engine(seed), tolerance: each(1, 3), round_to: step }
  var nearest = pages_of(unrounded(design))
  for edit page in nearest {
    for edit table in page.tables {
      for edit row in table.rows {
        (row.across, row.down) = (to_nearest(row.across, step), to_nearest(row.down, step))
      }
    }
  }

  if is_sound(design, nearest) { expect figures(pages_of(Jacket(design))) == figures(nearest) }
}

test "on one piece, equal figures are rounded alike, and no two change places" (seed: u64) {
  design = Design { ..each(engine(seed), hilly_in_panels(seed)), round_to: 1 }
  exact = pages_of(unrounded(design))
  for at, page in pages_of(Jacket(design)) {
    (before, after) = (figures([exact[at]]), figures([page]))
    across = List.filled_by(before.size, row => (before[row].0, -after[row].0))
    down = List.filled_by(before.size, row => (before[row].1, -after[row].1))
    expect across.sorted().map(pair => -pair.1).is_sorted()
    expect down.sorted().map(pair => -pair.1).is_sorted()
  }
}

// Its seam line is so short that rounding swings it well round.
test "it's a fault if an overlap can't be kept at its width, and each section is told of once" {
  step = Section { length: 2, panels: 4, taper: Taper { rear_diameter: 641 } }
  design = Design { ..barrel(), round_to: 1, sections: [step], overlap: 100, tolerance: 10 }
  expect faults_of(Jacket(design)) == ["Cone 1 has too narrow an overlap when rounded to 1 mm"]
  expect not is_sound(design, pages_of(Jacket(design)))
}

fn in_inches(diameter: Mm, panels: Int, round_to: RoundTo) -> Design {
  Design { ..barrel(diameter, 1000, panels), overlap: 25.4, round_to }
}

test "an overlap of an inch is made up to the next multiple, and the tables give both" {
  (design, overlap, blank, seam, far) = each(
    (in_inches(700, 2, 1), "25.4 mm (made 26)", "1126 across x 1000", "1100", "1126"),
    (in_inches(700, 2, 0.5), "25.4 mm (made 25.5)", "1125.5 across x 1000.0", "1099.5", "1125.0"),
    (in_inches(700, 2, 0.1), "25.4 mm", "1125.0 across x 1000.0", "1099.6", "1125.0"),
    (in_inches(870, 2, 1), "25.4 mm (made 26)", "1393 across x 1000", "1367", "1393"),
  )
  jacket = Jacket(design)
  expect jacket.flags().is_empty() and jacket.design.overlap == 25.4
  expect tables.for_jacket(jacket)
    .starts_with("Sheet 2500 x 1250 mm, overlap {overlap}, tolerance 1 mm\n")
  page = pages_of(jacket)[each(0, 1)]
  expect page.heading[0].ends_with("blank {blank} down")
  expect page.rows("Seam line").map(row => row.across) == [seam, seam]
  expect page.rows("Overlap").map(row => row.across) == [seam, far, far, seam]
}

test "its template is made up too" {
  expect svg.draw(Jacket(in_inches(700, 2, 1)))
    .contains(each("points='1099.56,0.00 1099.56,1000.00'", " 1125.56,0.00 1125.56,1000.00 "))
}

test "with any overlap, everything is as it is for the next multiple" (seed: u64, overlap: u16) {
  typed = Design {
    ..each(engine(seed), hilly_in_panels(seed)),
    overlap: Mm.units(Int(overlap) % 100_00),
    round_to: each(0.1, 0.5, 1),
  }

  whole = Design { ..typed, overlap: made_up(typed) }
  (jacket, expected) = (Jacket(typed), Jacket(whole))
  expect jacket.design == typed and jacket.flags() == expected.flags()
  expect svg.draw(jacket) == svg.draw(expected)

  (asked, made) = (measure.brief(typed.overlap), measure.brief(whole.overlap))
  both = if asked == made { "overlap {asked} mm," } else { "overlap {asked} mm (made {made})," }
  expect tables.for_jacket(jacket)
    == tables.for_jacket(expected).replace("overlap {made} mm,", both)
}

test "engines with an overlap in inches can be rounded" {
  design = Design {
    ..engine(u64(each(0..20))),
    overlap: each(12.7, 19.05, 25.4),
    round_to: each(0.5, 1),
  }

  expect faults_of(Jacket(design)).is_empty()
}
