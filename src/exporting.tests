// What e does on the screen. export.tests has the files' own tests.
import system { FakeDisk }
import extra/term_ui as ui
import ./boiler { banded, barrel, cut_flag, wide_cone }
import ./design { Design, Section, Taper, Upright }
import ./jacket
import ./keyboard {
  design_after, down, escape, flagged_rows, left, new_screen, page_down, pressing, render, right,
  text_after, to_round_to, up,
}
import ./measure { Diameter, Position }
import ./svg
import ./tables

with Fs, Disk, FileInfo, FileControl = FakeDisk.new()

test "e exports the design as it is now" {
  expect text_after("e987\re").contains("Exported patterns/engine.svg and patterns/engine.txt.")
  expect Fs.files["patterns/engine.svg"].contains("Barrel 1: 2035.62 x 987.00 mm")
  expect Fs.files["patterns/engine.txt"].contains("blank 2035.62 across x 987.00 down")
}

test "after any edits, e writes the design as it is then, or else leaves the files alone" (
  choices: [u8; 8],
) {
  edits = [up, down, left, right, "\t", "b", "c", "p", "x", "f", "u", "r", "e", "y", "1300\r"]
  var screen = new_screen(), session = ui.Session.new((80, 24))
  session.send_keys(
    "e{choices.map(choice => edits[choice % edits.size]).join("")}n",
    uses_alt: false,
  )
  _ = render(edit session, edit screen)
  before = copy Fs.files
  session.send_keys("e", uses_alt: false)
  _ = render(edit session, edit screen)

  fresh = jacket.Jacket(screen.app.design())
  if fresh.flags().is_empty() {
    expect Fs.files["patterns/engine.svg"] == svg.draw(fresh)
    expect Fs.files["patterns/engine.txt"] == tables.for_jacket(fresh)
  } else {
    expect Fs.files == before
  }
}

test "a hole that stops just short of the rings isn't flagged" {
  expect text_after("", banded(300, 299.99)).contains("Every piece fits the sheet")
  expect text_after("e", banded(300, 299.99)).contains("Exported")
}

fn dome(position: Position, diameter: Diameter = 340) -> Upright {
  Upright { kind: :dome, position, diameter, height: 260 }
}

fn check_exported_at_once(design: Design) {
  (screen, text) = pressing("e", design)
  expect screen.app.jacket.flags().is_empty() and text.contains("Exported patterns/engine.svg")
}

test "nor are two domes that touch each other, and each reach one end" {
  check_exported_at_once(Design {
    ..barrel(length: 600),
    uprights: [dome(150, 300), dome(450, 300)],
  })
}

test "nor is a hole that crosses both seams of a panel" {
  var design = Design { ..barrel(panels: 12), uprights: [dome(550)] }
  design.sections[0].seam = 345
  check_exported_at_once(design)
  report = Fs.files["patterns/engine.txt"].utf8_lossy()
  (first_panel, _) = report.cut_text("Barrel 1b: blank")
  expect first_panel.count("Hole for Dome 1 (cut)") == 2
  expect first_panel.count("Hole for Dome 1, in the overlap (cut)") == 2
}

test "nor is one that cuts a corner loose" {
  sections: List<Section> = [Section { length: 1000 }, Section { length: 700, seam: 20 }]
  check_exported_at_once(Design { front_diameter: 640, sections, uprights: [dome(1150)] })
}

// A fault stops an export.

test "nothing is exported while there's a fault" {
  expect text_after("\t\t0\rey").contains("Not exported: Dome 1 runs past the end of the boiler.")
  expect Fs.files.is_empty()
}

test "a new pipe that finds no room goes in the middle, and nothing is exported" {
  start = barrel(length: 400)
  expect pressing("d", start).0.app.jacket.flags().is_empty()
  (screen, text) = pressing("dpe", start)
  expect screen.app.design().uprights == [
    Upright { kind: :dome, position: 200, diameter: 320, height: 256 },
    Upright { kind: :pipe, position: 200, diameter: 96, height: 160 },
  ]
  expect text.contains("Not exported: Pipe 2 runs into Dome 1.") and Fs.files.is_empty()
}

test "nothing is exported while a panel has no room for its overlap" {
  design = Design { ..barrel(100, 300, 12), overlap: 26.18 }
  expect text_after("ey", design).contains("Not exported: Barrel 1a has no room")
  expect Fs.files.is_empty()
  expect text_after("e", Design { ..design, overlap: 26.17 }).contains("Exported")
  expect Fs.files["patterns/engine.txt"].utf8_lossy().count(": blank 52.3") == 12
}

test "or while one lies in a hole" {
  var design = banded(100, 400)
  design.sections[1] = Section { length: 100, seam: 345, panels: 12 }
  text = text_after("ey", design)
  expect text.contains("Not exported: Barrel 2a lies in the hole of Dome 1.")
    and Fs.files.is_empty()
  expect flagged_rows(text)[..2] == ["Barrel 2a ! FAULT", "Barrel 2b ! CUT THROUGH"]
}

test "nothing is exported if the rounded edges miss the tolerance" {
  design = Design { ..barrel(640, 1000), tolerance: 0.1, round_to: 1 }
  expect text_after("ey", design).contains("Not exported: Barrel 1 misses the tolerance at marks")
  expect Fs.files.is_empty()
  expect text_after("{to_round_to}0.1\re", design).contains("Exported")
}

// A warning brings a question.

test "a piece that's too large is exported only after y" {
  expect text_after("1251\re").contains("Too large for a sheet of 2500 x 1250 mm")
  _ = text_after("1251\re{each("e", "\r", "ny", "{escape}y")}")
  expect Fs.files.is_empty()

  expect text_after("1251\rey").contains("Exported")
  expect Fs.files["patterns/engine.txt"].contains("Barrel 1 is too large")
}

test "the question names each piece that's too large, and the design can't change behind it" {
  asked = "{up}{up}1251\re"
  (screen, text) = pressing("{asked}{each("", "b", "u", "\t", right, "900\r")}")
  expect screen.app.design() == design_after(asked)
  expect text.contains("needs 2035.62 x 1000.00") and text.count("needs ") == 3
  expect not text.contains("needs 1093.14")
}

test "only the panel that's too large is flagged, and the question names it" {
  expect flagged_rows(text_after("", wide_cone())) == ["Cone 1a ! TOO LARGE"]
  asked = text_after("e", wide_cone())
  expect asked.count("Cone 1a is too large") == 2 and not asked.contains("Cone 1b is")
  _ = text_after("en", wide_cone())
  expect Fs.files.is_empty()
}

test "a y is good for one export, and only after the question" {
  _ = text_after(each("1251\ry", "1251\rye"))
  expect Fs.files.is_empty()
  _ = text_after("1251\rey1300\re")
  expect Fs.files["patterns/engine.txt"].contains("x 1251.00 down")
}

test "a section that's cut through is exported only after y, and its tables say so" {
  var design = banded(100, 300)
  design.sections[1].seam = each(180, 0)
  asked = text_after("e", design)
  expect asked.contains("export anyway") and not asked.contains("Too large")
  _ = text_after("e{each("n", "e", "\r", "ny", "{escape}y")}", design)
  expect Fs.files.is_empty()

  expect text_after("ey", design).contains("Exported")
  expect Fs.files["patterns/engine.txt"].utf8_lossy().count("! {cut_flag}\n") == 2
}

test "its template doesn't say so" {
  expect text_after("ey", Design { ..banded(200, 340), uprights: [dome(600)] }).contains("Exported")
  expect Fs.files["patterns/engine.txt"].contains("! {cut_flag}")
  expect Fs.files["patterns/engine.svg"].contains(">Barrel 2: 2035.62 x 200.00 mm<")
}

test "a section that's cut through is listed once, and shows with each of its panels" {
  var design = banded(100, 400)
  design.sections[1] = Section { length: 100, seam: 315, panels: 4 }
  expect flagged_rows(text_after("", design))
    == ["a", "b", "c", "d"].map(letter => "Barrel 2{letter} ! CUT THROUGH")

  // The status line has it too.
  asked = text_after("e", design)
  expect asked.contains("export anyway") and asked.count(cut_flag) == 2
  expect text_after("j", design).count("! {cut_flag}") == 1 and Fs.files.is_empty()
  expect text_after("ey", design).contains("Exported")
  expect Fs.files["patterns/engine.txt"].utf8_lossy().count("x 100.00 down") == 4
}

test "one question lists the flags of both kinds, and one y answers it" {
  var design = banded(100, 300)
  design.sheet.length = 2000
  expect text_after("", design).count("! TOO LARGE") == 3
  expect text_after("", design).count("! TOO LARGE, CUT") == 1

  asked = text_after("e", design)
  expect asked.contains("Too large for a sheet of 2000 x 1250 mm, and cut through")
  expect asked.contains(cut_flag)
  expect asked.contains("Barrel {each(1, 2, 3)} is too large for the sheet: it needs 2035.62 x")
  expect Fs.files.is_empty()
  expect text_after("ey", design).contains("Exported")
}

test "however many flags there are, the question names both kinds, and can show each flag" {
  bands = each(1..30)
  var design = banded(10, 600)
  design.sheet.length = 2000
  for _ in 1..bands { design.sections.insert(1, design.sections[1]) }

  var screen = new_screen(design), session = ui.Session.new((80, 24)), seen = ""
  for page in 0..6 {
    session.send_keys(if page == 0 { "e" } else { page_down }, uses_alt: false)
    text = render(edit session, edit screen)
    expect text.contains("Too large for a sheet of 2000 x 1250 mm, and cut through")
    expect text.contains("export anyway")
    seen.add(text)
  }

  for barrel in 1..=bands + 2 {
    expect seen.contains("Barrel {barrel} is too large")
    expect seen.contains("Barrel {barrel} is cut through by Dome 1") == (1 < barrel < bands + 2)
  }
}

test "the longest flags that the question lists can be read in full" {
  step = Section { length: 50_000, panels: 2, taper: Taper { rear_diameter: 9000 } }
  var design = barrel(10_000, 50_000, 2)
  design.sections = List.filled(9, Section { length: 100 }) + [design.sections[0], step]
  patterns = jacket.Jacket(design)
  asked = text_after("e", design) + text_after("e{page_down}", design)
  expect patterns.flags().size == 13
  for flag in patterns.flags() { expect asked.contains("{patterns.describe(flag)} ") }
}

// The disk may fail, or hold the fitter's own files.

test "an export that fails says so" {
  Fs.free_bytes = 0
  expect text_after("e").contains("The export failed")
}

test "an export that stops partway never leaves new templates beside old tables" {
  _ = text_after("e")
  Fs.failing_changes = [each(0..20)]
  _ = text_after("987\re")
  (drawing, report) = (Fs.files["patterns/engine.svg"], Fs.files["patterns/engine.txt"])
  expect report.starts_with("This export didn't finish")
    or drawing.contains("x 987.00 mm") == report.contains("x 987.00 down")
}

test "an export leaves the fitter's own notes alone, and says why" {
  Fs.files["patterns/engine.txt"] = copy "Lagging is 25 thick.".bytes
  text = text_after("e")
  expect Fs.files["patterns/engine.txt"] == "Lagging is 25 thick."
  expect text.contains("Not exported: patterns/engine.txt isn't an export")
}

test "it leaves them alone if the disk fails as they're read" {
  Fs.files["patterns/engine.txt"] = copy "Lagging is 25 thick.".bytes
  Fs.read.answer_next(:failed(:missing))  // There's no drawing.
  Fs.read.answer_next(:failed(:other))
  expect text_after("e").contains("The export failed")
  expect Fs.files["patterns/engine.txt"] == "Lagging is 25 thick."
  expect not Fs.files.has("patterns/engine.svg")
}
