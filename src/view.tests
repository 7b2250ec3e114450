// typing.tests has the tests of typing a number, and exporting.tests those of e.
import system { FakeDisk }
import ./boiler { banded, barrel, cut_flag, wide_cone }
import ./design { Design, Section, Sheet }
import ./jacket
import ./keyboard {
  back_tab, design_after, down, escape, left, new_screen, page_down, pressing, render, right,
  text_after, to_panels, to_round_to, up,
}

with Fs, Disk, FileInfo, FileControl = FakeDisk.new()

// The drawing, and its keys.

test "the screen shows the pieces, the measurements and the pattern's size" {
  expect text_after("").contains(each("Cone 2", "Dome 1", "bottom 180°", "2035.62 x 1000.00 mm"))
  expect text_after("").contains("Every piece fits the sheet, and edges agree within 1 mm.")
  expect text_after(each("\t\t", back_tab)).contains("Dome 1, flat: 1093.14 x 308.89 mm")
}

test "the side view names a piece only if the name wouldn't hide it" {
  text = text_after("p\t")
  expect text.count("Cone 2") == 2 and text.count("Pipe 2") == 1
}

test "letters add and remove pieces, and undo" {
  expect text_after("bcdp").contains(each("Barrel 2", "Cone 3", "Cone 4", "Dome 2", "Pipe 3"))
  expect design_after("dx") == Design.sample() and design_after("xcuu") == Design.sample()
  expect design_after("cur") == design_after("c")
  expect text_after("xx").contains("A boiler needs at least one section.")
}

test "any keys can be pressed, on a screen of any size" (choices: [u8; 20], columns: u8, rows: u8) {
  var screen = new_screen()
  var session = ui.Session.new((Int(columns), Int(rows) / 4))
  _ = render(edit session, edit screen)
  for choice in choices {
    events = session.active_events()
    session.send_event(events[choice % events.size])
    _ = render(edit session, edit screen)
  }
}

// Changing a measurement.

test "the arrows move a measurement by the step, and the pattern follows" {
  expect text_after("{right}{right}s{left}").contains("2035.62 x 1019.00 mm")
  expect design_after("{up}sss{left}").sheet.width == 1150
}

test "a seam that's typed goes round and round" {
  (typed, shown) = each(("-90", "left 270°"), ("450", "right 90°"), ("360", "top 0°"))
  expect text_after("{down}{down}{typed}\r").contains(shown)
}

test "an arrow that's refused says why, and leaves nothing to undo" {
  keys = "{up.repeat(4)}0.05\r{left}"
  expect text_after(keys).contains("Tolerance must be from 0.05 to 50.")
  expect design_after(keys).tolerance == 0.05 and design_after("{keys}u").tolerance == 1
}

test "Panels is below Seam, and refuses all but a whole number from 1 to 12" {
  rows = text_after(each("", "\t")).lines()
  seam = rows.find_where(row => row.contains("Seam")) else panic("there's no seam")
  expect rows[seam + 1].contains("Panels") and not text_after("\t\t").contains("Panels")

  (screen, text) = pressing("{to_panels}{each("0", "13", "2.5")}\r", barrel(850, 1000))
  expect screen.app.design() == barrel(850, 1000)
  expect text.contains("Panels must be a whole number from 1 to 12.")
}

test "one arrow splits a barrel that's too large, and it's then exported at once" {
  text = text_after("{to_panels}{right}", barrel(850, 1000))
  expect text.contains(each("Barrel 1a, flat: 1360.1", "Barrel 1b", "Every piece fits the sheet"))
  expect text_after("{to_panels}{right}u", barrel(850, 1000)).contains("it needs 2695.35 x 1000.00")
  expect text_after("{to_panels}{right}e", barrel(850, 1000)).contains("Exported")
  expect Fs.files["patterns/engine.svg"].contains(">Barrel 1b: 1360.18 x 1000.00 mm")
}

test "Tab shows each panel's own pattern and tables, with its section's measurements" {
  text = text_after("\t", barrel(850, 1000, 2))
  expect text.contains(each("Piece 2 of 2", "Barrel 1b, flat:", "Barrel 1, step 10", "850 mm"))
  expect text_after("t\t", barrel(850, 1000, 2))
    .contains(each("Tables for Barrel 1b", "Barrel 1b: blank"))
}

test "Round to is below Tolerance, and refuses what isn't on its list" {
  rows = text_after(each("", "\t", "\t\t")).lines()
  tolerance = rows.find_where(row => row.contains("Tolerance")) else panic("there's no tolerance")
  expect rows[tolerance + 1].contains("Round to") and rows[tolerance + 1].contains(" 0.01 mm")

  (screen, text) = pressing("{to_round_to}{each("0", "0.25", "2")}\r", barrel(640, 1000))
  expect screen.app.design() == barrel(640, 1000)
  expect text.contains("Round to must be 0.01, 0.1, 0.5 or 1.")
}

test "the arrows move Round to along its list, whatever the step, and stop at its ends" {
  start = "{"s".repeat(each(0..4))}{to_round_to}"
  expect [0, 1, 2, 3, 4].map(presses => design_after("{start}{right.repeat(presses)}").round_to)
    == [0.01, 0.1, 0.5, 1, 1]
  expect [1, 2, 3, 4].map(presses => design_after("{start}1\r{left.repeat(presses)}").round_to)
    == [0.5, 0.1, 0.01, 0.01]
  expect design_after("{start}{right.repeat(4)}u").round_to == 0.5
}

test "the screen, the tables under t and the export follow Round to" {
  keys = "{to_round_to}1\r"
  expect text_after(keys).contains("Barrel 1, flat: 2036 x 1000 mm")
  expect text_after("{keys}t").contains(each("blank 2036 across x 1000 down", "rounded to 1 mm"))
  expect text_after("{keys}j").contains("1000.00    1000.00")
  expect text_after("{keys}e", barrel(850, 1000, 2)).contains("Exported")
  expect Fs.files["patterns/engine.txt"].contains("Barrel 1b: blank 1361 across x 1000 down")
}

// Flags.

test "a piece is flagged as soon as it's too large" {
  text = text_after("1251\r")
  expect text.lines().any(line => line.contains("Barrel 1") and line.contains("! TOO LARGE"))
  expect text.contains("Barrel 1 is too large for the sheet: it needs 2035.62 x 1251.00.")
  expect not text_after("1250\r").contains("TOO LARGE")
}

test "a dome that's moved off the end is flagged, and has no pattern" {
  text = text_after("1251\r\t\t0\r")
  expect text.contains("Dome 1 runs past the end of the boiler. (+1 more)")
  expect text.contains("! FAULT") and text.contains("It has no pattern")
}

test "a section that a hole cuts through is flagged, wherever its seam is" {
  var design = banded(each(100, 300), 300)
  design.sections[1].seam = each(180, 0)
  text = text_after("", design)
  expect text.lines().filter(line => line.contains("! ")) is [only]
    and only.contains("Barrel 2")
    and only.contains("! CUT THROUGH")
  expect text.contains("{cut_flag}.") and not text.contains("more)")
  expect text_after(each("j", "\tt"), design).contains("! {cut_flag}")
}

test "the status line shows the flag of the selected panel" {
  expect text_after("\t", barrel(850, 2600, 3)).contains("Barrel 1b is too large")
}

test "j and t show a rounding fault as far as its amount" {
  text = text_after(each("j", "t"), Design { ..barrel(640, 1000), tolerance: 0.3, round_to: 1 })
  (page, _) = text.cut_text("╰")
  expect page.contains("! Barrel 1 misses the tolerance at marks {each("1-12", "13-24")} when")
  expect page.count("the edges differ by 0.38") == 2
}

// What can be read on a page, from top to bottom, with its rows run together.
// The status line is left out, since it's no part of a list.
fn read_through(keys: Str, design: Design) -> Text {
  var screen = new_screen(design), session = ui.Session.new((80, 24)), seen = "", last = ""
  session.send_keys(keys, uses_alt: false)
  loop {
    text = render(edit session, edit screen)
    if text == last { return seen.words().list().join(" ") }
    for char in text.cut_text("╰").0.chars {
      seen.push_char(if Int(char) < 128 { char } else { ' ' })
    }

    last = text
    session.send_keys(down.repeat(5), uses_alt: false)
  }
}

test "every flag can be read in full, under j and under t" (seed: u64) {
  design = Design {
    ..boiler.hilly_in_panels(seed),
    tolerance: 0.3,
    round_to: each(0.5, 1),
    sheet: Sheet { length: 200, width: 200 },
  }

  patterns = jacket.Jacket(design)
  (joints, first_tables) = (read_through("j", design), read_through("t", design))
  for flag in patterns.flags() {
    expect joints.contains("! {patterns.describe(flag)} ")
    if flag.shows_with(design.pieces()[0]) {
      expect first_tables.contains("! {patterns.describe(flag)} ")
    }
  }
}

// Fitting the sheet.

test "f gives the fewest panels that fit, even if that's fewer, and one u undoes it" {
  start = barrel(1550, 1200, each(1, 6))
  (screen, text) = pressing("{each("", back_tab)}f", start)
  expect screen.app.design() == barrel(1550, 1200, 2)
  expect text.contains("Barrel 1 now has 2 panels") and text.contains("flat: 2459.7")
  expect pressing("fu", start).0.app.design() == start
  expect text_after("ff", start).contains("Barrel 1 already has 2 panels")
}

test "a second f leaves nothing more to undo" {
  (screen, text) = pressing("ffu", barrel(850))
  expect screen.app.design() == barrel(850)
  expect text.contains("Barrel 1 is too large for the sheet: it needs 2695.35 x 1000.00.")
}

test "f turns the blanks across the sheet, if that's what it takes" {
  screen = pressing("f", barrel(1550, 1400)).0
  expect screen.app.jacket.pieces.size == 4
  for piece in screen.app.jacket.pieces {
    expect (piece.blank.across - 1242.37).abs() <= 0.02 and piece.blank.down == 1400
  }
}

test "f leaves a cone's seam where it is, and then nothing is flagged" {
  app = pressing("f", wide_cone()).0.app
  expect app.design().sections == [Section { ..wide_cone().sections[0], panels: 3 }]
  expect app.jacket.flags().is_empty()
}

test "f fits a barrel whose overlap is an inch, and the design keeps what was typed" {
  start = Design { ..barrel(870, 1000), overlap: 25.4, round_to: 1 }
  (screen, text) = pressing("fe", start)
  expect screen.app.design() == start.with_panels(0, 2) and screen.app.jacket.flags().is_empty()
  expect text.contains(each("25.4 mm", "flat: 1393 x 1000 mm", "Exported"))
  expect text_after("fj", start).contains("overlap 25.4 mm (made 26), tolerance 1 mm")
}

test "f changes nothing if no count will do, or an upright is selected, and says why" {
  (keys, design, reason) = each(
    ("f", barrel(1550, 2600, 3), "No count fits Barrel 1"),
    ("\t\tf", Design.sample(), "Dome 1 is an upright, which stays in one piece."),
  )
  (screen, text) = pressing(keys, design)
  expect screen.app.design() == design and text.contains(reason)
}

test "f acts only on the drawing" {
  expect pressing("{each("z", "t", "j", "?", "e")}f", wide_cone()).0.app.design() == wide_cone()
}

// The other pages.

test "t shows the selected piece's tables, which scroll" {
  expect text_after("t").contains("Barrel 1: blank 2035.62 across x 1000.00 down")
  expect not text_after("t{down}").contains("Barrel 1: blank")
  expect text_after("t{down}\t\t").contains(each("Dome 1: blank", "Foot (cut)"))
  expect text_after("t{each("t", escape)}") == text_after("")
}

test "j compares the edges, and ? lists the keys" {
  expect text_after("j").contains(each("Barrel 1 to Cone 2", "Dome 1 to its hole"))
  expect text_after("?").contains("add a dome or a pipe")
}

test "z shows the marks, and its keys move the view and not the design" {
  expect text_after("z").contains(each("25", "61"))
  corner = "z++{left.repeat(9)}{down.repeat(9)}"
  expect text_after(corner).contains("25") and not text_after(corner).contains("61")
  expect text_after("{corner}---") == text_after("z")
  expect design_after("{corner}xb") == Design.sample()
}

test "= zooms as + does, and zooming stops after six presses" {
  expect text_after("z=") == text_after("z+") and text_after("z+") != text_after("z")
  closest = "z{"+".repeat(9)}"
  expect text_after("{closest}{"-".repeat(5)}") == text_after("z+")
  expect text_after("{closest}{"-".repeat(6)}") == text_after("z")
}

test "the help tells of f, and of panels" {
  expect text_after("?").contains("fit the selected section to the sheet")
  expect text_after("?{page_down}").contains("from 1 to 12 panels")
  expect help_text.lines().all(line => line.size <= 74)
}

test "the help tells of Round to" {
  expect text_after("?{page_down.repeat(3)}").contains("Round to is 0.01, 0.1, 0.5 or 1 mm")
}
