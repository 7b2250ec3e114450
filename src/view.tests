import system { FakeDisk }
import ./boiler { banded, barrel, wide_cone }
import ./design { Design, Section, Sheet, Taper }
import ./jacket
import ./svg

const up = "\x1b[A"
const down = "\x1b[B"
const right = "\x1b[C"
const left = "\x1b[D"
const page_down = "\x1b[6~"
const back_tab = "\x1b[Z"
const escape = "\x1b"

with Fs, Disk, FileInfo, FileControl = FakeDisk.new()

fn new_screen(design: Design = Design.sample()) -> Screen {
  Screen { app: App(design), destination: Destination { folder: "patterns", name: "engine" } }
}

fn render(edit session: ui.Session, edit screen: Screen) -> Text {
  session.render((edit provider) => with ui.View = edit provider { show(edit screen) }).text()
}

fn typing(keys: Str, design: Design = Design.sample()) -> (Screen, Text) {
  var screen = new_screen(design), session = ui.Session.new((80, 24))
  session.send_keys(keys, uses_alt: false)
  text = render(edit session, edit screen)
  (screen, text)
}

fn text_after(keys: Str, design: Design = Design.sample()) -> Text { typing(keys, design).1 }

fn design_after(keys: Str) -> Design { typing(keys).0.app.design() }

test "the screen shows the pieces, the measurements and the pattern's size" {
  expect text_after("").contains(each("Cone 2", "Dome 1", "bottom 180°", "2035.62 x 1000.00 mm"))
  expect text_after("").contains("Every piece fits the sheet, and edges agree within 1 mm.")
  expect text_after(each("\t\t", back_tab)).contains("Dome 1, flat: 1093.14 x 308.89 mm")
}

test "the arrows move a measurement by the step, and the pattern follows" {
  expect text_after("{right}{right}s{left}").contains("2035.62 x 1019.00 mm")
  expect design_after("{up}sss{left}").sheet.width == 1150
}

test "a number can be typed, corrected or abandoned" {
  expect design_after("812.59\x7f\r").sections[0].length == 812.5
  expect design_after("{up}{up}{up}{up}.5\r").tolerance == 0.5
  expect design_after("812{each(escape, down, "\t")}\r") == Design.sample()
  expect text_after("0\r").contains("Length must be from 1 to 50000.")
  expect text_after(each("1-2\r", "1.234\r", "99999999999999999999\r"))
    .contains("Length needs a number, with up to 2 decimals.")
}

test "letters add and remove pieces, and undo" {
  expect text_after("bcdp").contains(each("Barrel 2", "Cone 3", "Cone 4", "Dome 2", "Pipe 3"))
  expect design_after("dx") == Design.sample() and design_after("xcuu") == Design.sample()
  expect design_after("cur") == design_after("c")
  expect text_after("xx").contains("A boiler needs at least one section.")
}

test "a piece is flagged as soon as it's too large" {
  text = text_after("1251\r")
  expect text.lines().any(line => line.contains("Barrel 1") and line.contains("! TOO LARGE"))
  expect text.contains("Barrel 1 is too large for the sheet: it needs 2035.62 x 1251.00.")
  expect not text_after("1250\r").contains("TOO LARGE")
}

test "a dome that's moved off the end is flagged, and has no pattern" {
  text = text_after("1251\r\t\t0\r")
  expect text.contains("Dome 1 runs past the end of the boiler. (+1 more)")
  expect text.contains("! FAULT") and text.contains("It has no pattern")
}

test "t shows the selected piece's tables, which scroll" {
  expect text_after("t").contains("Barrel 1: blank 2035.62 across x 1000.00 down")
  expect not text_after("t{down}").contains("Barrel 1: blank")
  expect text_after("t{down}\t\t").contains(each("Dome 1: blank", "Foot (cut)"))
  expect text_after("t{each("t", escape)}") == text_after("")
}

test "j compares the edges, and ? lists the keys" {
  expect text_after("j").contains(each("Barrel 1 to Cone 2", "Dome 1 to its hole"))
  expect text_after("?").contains("add a dome or a pipe")
}

test "z shows the marks, and its keys move the view and not the design" {
  expect text_after("z").contains(each("25", "61"))
  corner = "z++{left.repeat(9)}{down.repeat(9)}"
  expect text_after(corner).contains("25") and not text_after(corner).contains("61")
  expect text_after("{corner}---") == text_after("z")
  expect design_after("{corner}xb") == Design.sample()
}

test "the side view names a piece only if the name wouldn't hide it" {
  text = text_after("p\t")
  expect text.count("Cone 2") == 2 and text.count("Pipe 2") == 1
}

test "e exports the design as it is now" {
  expect text_after("e987\re").contains("Exported patterns/engine.svg and patterns/engine.txt.")
  expect Fs.files["patterns/engine.svg"].contains("Barrel 1: 2035.62 x 987.00 mm")
  expect Fs.files["patterns/engine.txt"].contains("blank 2035.62 across x 987.00 down")
}

test "a piece that's too large is exported only after y" {
  expect text_after("1251\re").contains("Too large for a sheet of 2500 x 1250 mm")
  _ = text_after("1251\re{each("e", "\r", "ny", "{escape}y")}")
  expect Fs.files.is_empty()

  expect text_after("1251\rey").contains("Exported")
  expect Fs.files["patterns/engine.txt"].contains("Barrel 1 is too large")
}

test "the question names each piece that's too large, and the design can't change behind it" {
  asked = "{up}{up}1251\re"
  (screen, text) = typing("{asked}{each("", "b", "u", "\t", right, "900\r")}")
  expect screen.app.design() == design_after(asked)
  expect text.contains("needs 2035.62 x 1000.00") and text.count("needs ") == 3
  expect not text.contains("needs 1093.14")
}

test "a y is good for one export, and only after the question" {
  _ = text_after(each("1251\ry", "1251\rye"))
  expect Fs.files.is_empty()
  _ = text_after("1251\rey1300\re")
  expect Fs.files["patterns/engine.txt"].contains("x 1251.00 down")
}

const cut_flag = "Barrel 2 is cut through by Dome 1"

test "a section that a hole cuts through is flagged, wherever its seam is" {
  var design = banded(each(100, 300), 300)
  design.sections[1].seam = each(180, 0)
  text = text_after("", design)
  expect text.lines().filter(line => line.contains("! ")) is [only]
    and only.contains("Barrel 2")
    and only.contains("! CUT THROUGH")
  expect text.contains("{cut_flag}.") and not text.contains("more)")
  expect text_after(each("j", "\tt"), design).contains("! {cut_flag}")
}

test "it's exported only after y, and its tables say so" {
  var design = banded(100, 300)
  design.sections[1].seam = each(180, 0)
  asked = text_after("e", design)
  expect asked.contains("export anyway") and not asked.contains("Too large")
  _ = text_after("e{each("n", "e", "\r", "ny", "{escape}y")}", design)
  expect Fs.files.is_empty()

  expect text_after("ey", design).contains("Exported")
  expect Fs.files["patterns/engine.txt"].utf8_lossy().count("! {cut_flag}\n") == 2
}

test "one question lists the flags of both kinds, and one y answers it" {
  var design = banded(100, 300)
  design.sheet.length = 2000
  expect text_after("", design).count("! TOO LARGE") == 3
  expect text_after("", design).count("! TOO LARGE, CUT") == 1

  asked = text_after("e", design)
  expect asked.contains("Too large for a sheet of 2000 x 1250 mm, and cut through")
  expect asked.contains(cut_flag)
  expect asked.contains("Barrel {each(1, 2, 3)} is too large for the sheet: it needs 2035.62 x")
  expect Fs.files.is_empty()
  expect text_after("ey", design).contains("Exported")
}

test "however many flags there are, the question names both kinds, and can show each flag" {
  bands = each(1..30)
  var design = banded(10, 600)
  design.sheet.length = 2000
  for _ in 1..bands { design.sections.insert(1, design.sections[1]) }

  var screen = new_screen(design), session = ui.Session.new((80, 24)), seen = ""
  for page in 0..6 {
    session.send_keys(if page == 0 { "e" } else { page_down }, uses_alt: false)
    text = render(edit session, edit screen)
    expect text.contains("Too large for a sheet of 2000 x 1250 mm, and cut through")
    expect text.contains("export anyway")
    seen.add(text)
  }

  for barrel in 1..=bands + 2 {
    expect seen.contains("Barrel {barrel} is too large")
    expect seen.contains("Barrel {barrel} is cut through by Dome 1") == (1 < barrel < bands + 2)
  }
}

test "a hole that stops just short of the rings isn't flagged" {
  expect text_after("", banded(300, 299.99)).contains("Every piece fits the sheet")
  expect text_after("e", banded(300, 299.99)).contains("Exported")
}

test "after any edits, e writes the design as it is then, or else leaves the files alone" (
  choices: [u8; 8],
) {
  edits = [up, down, left, right, "\t", "b", "c", "p", "x", "f", "u", "r", "e", "y", "1300\r"]
  var screen = new_screen(), session = ui.Session.new((80, 24))
  session.send_keys(
    "e{choices.map(choice => edits[choice % edits.size]).join("")}n",
    uses_alt: false,
  )
  _ = render(edit session, edit screen)
  before = copy Fs.files
  session.send_keys("e", uses_alt: false)
  _ = render(edit session, edit screen)

  fresh = jacket.Jacket(screen.app.design())
  if fresh.flags().is_empty() {
    expect Fs.files["patterns/engine.svg"] == svg.draw(fresh)
    expect Fs.files["patterns/engine.txt"] == tables.for_jacket(fresh)
  } else {
    expect Fs.files == before
  }
}

test "nothing is exported while there's a fault" {
  expect text_after("\t\t0\rey").contains("Not exported: Dome 1 runs past the end of the boiler.")
  expect Fs.files.is_empty()
}

test "an export that fails says so" {
  Fs.free_bytes = 0
  expect text_after("e").contains("The export failed")
}

test "an export that stops partway never leaves new templates beside old tables" {
  _ = text_after("e")
  Fs.failing_changes = [each(0..20)]
  _ = text_after("987\re")
  (drawing, report) = (Fs.files["patterns/engine.svg"], Fs.files["patterns/engine.txt"])
  expect report.starts_with("This export didn't finish")
    or drawing.contains("x 987.00 mm") == report.contains("x 987.00 down")
}

test "any keys can be pressed, on a screen of any size" (choices: [u8; 20], columns: u8, rows: u8) {
  var screen = new_screen()
  var session = ui.Session.new((Int(columns), Int(rows) / 4))
  _ = render(edit session, edit screen)
  for choice in choices {
    events = session.active_events()
    session.send_event(events[choice % events.size])
    _ = render(edit session, edit screen)
  }
}

test "an export leaves the fitter's own notes alone, and says why" {
  Fs.files["patterns/engine.txt"] = copy "Lagging is 25 thick.".bytes
  text = text_after("e")
  expect Fs.files["patterns/engine.txt"] == "Lagging is 25 thick."
  expect text.contains("Not exported: patterns/engine.txt isn't an export")
}

test "it leaves them alone if the disk fails as they're read" {
  Fs.files["patterns/engine.txt"] = copy "Lagging is 25 thick.".bytes
  Fs.read.answer_next(:failed(:missing))  // There's no drawing.
  Fs.read.answer_next(:failed(:other))
  expect text_after("e").contains("The export failed")
  expect Fs.files["patterns/engine.txt"] == "Lagging is 25 thick."
  expect not Fs.files.has("patterns/engine.svg")
}

test "a decimal comma doesn't make a number ten times as large" {
  (screen, text) = typing("812,5\r")
  expect screen.app.design().sections[0].length == 1000
  expect text.contains("Length needs a number")
}

test "Enter never takes a number other than the one that was typed" {
  stray = Char(u8(each(32..127)))
  if stray.is_digit() or stray == '.' { return }
  begun = each("1", "12", "123", "1.")
  expect design_after("{begun}{stray}{each("", "5")}\r") == Design.sample()
}

// There's something to undo and to redo, so that every command would leave a trace.
test "whatever is typed into a number does nothing else, in any field" (
  choices: [u8; 6],
  field_steps: u8,
  piece_steps: u8,
) {
  keys = "0123456789.,-".char_list()
  printable = List.filled_by(95, at => Char(u8(32 + at))) + "½°é×".char_list()
  typed = "{keys[choices[0] % keys.size]}"
    + choices[1..].map(choice => "{printable[choice % printable.size]}").join("")

  var screen = new_screen(), session = ui.Session.new((80, 24))
  start = "ppu{"\t".repeat(piece_steps % 4)}{down.repeat(field_steps % 11)}"
  session.send_keys(start, uses_alt: false)
  _ = render(edit session, edit screen)
  before = copy screen
  session.send_keys(typed, uses_alt: false)
  text = render(edit session, edit screen)
  expect screen.app == before.app and screen.step == before.step and screen.page is :drawing
  expect not session.has_quit() and not screen.is_confirming_export and Fs.files.is_empty()
  expect text.contains("{typed}_") and text.contains("Enter sets it  Esc drops it")

  session.send_keys(each(escape, "\x7f".repeat(choices.size)), uses_alt: false)
  expect not render(edit session, edit screen).contains("Enter sets it")
  expect screen.app == before.app and screen.typed.is_empty()
}

test "Esc, Tab and the arrows drop a number, and do their usual jobs" {
  key = each(escape, "\t", back_tab, up, down, left, right)
  expect text_after("80cm{key}") == text_after(key)
}

test "a space after the first digit isn't dropped" {
  (screen, text) = typing("1 250\r")
  expect screen.app.design().sections[0].length == 1000
  expect text.contains("Length needs a number")
}

test "nor does it take the end of one that began with a comma, or had a fraction" {
  expect design_after("{each(",5", "12½", "1 1/2")}\r") == Design.sample()
}

test "a stray key can be rubbed out, and is ignored before a number" {
  expect design_after(each("812,\x7f.5\r", "k 812.5\r")).sections[0].length == 812.5
}

test "a letter in a sheet's length doesn't remove a barrel" {
  (screen, text) = typing("{up}{up}2000x1000\r")
  expect screen.app.design() == Design.sample()
  expect text.contains("Sheet length needs a number, with up to 2 decimals.")
}

test "a unit in a length is refused, and isn't a command" {
  var screen = new_screen(), session = ui.Session.new((80, 24))
  for typed in ["80cm", "3ft", "1e3q", "1e3"] {
    session.send_keys("{typed}\r", uses_alt: false)
    expect render(edit session, edit screen).contains("Length needs a number")
  }

  expect screen.page is :drawing and not session.has_quit() and Fs.files.is_empty()
  expect screen.app == App(Design.sample())
}

test "a letter can be rubbed out, and is a command again once the number is gone" {
  var shorter = Design.sample()
  shorter.sections[0].length = 800
  keys = "80c\x7f0\r"
  expect design_after(keys) == shorter
  coned = design_after("{keys}5{escape}c")
  expect coned.sections.size == 3 and coned.sections[0].length == 800
  expect design_after("{keys}5{escape}c5\x7fu") == shorter
}

const to_panels = "{down}{down}{down}"

fn flagged_rows(text: Str) -> List<Text> {
  text.lines()
    .filter(line => line.contains("! "))
    .map(line => line.split_text("│").list()[1].words().list().join(" "))
}

test "Panels is below Seam, and refuses all but a whole number from 1 to 12" {
  rows = text_after(each("", "\t")).lines()
  seam = rows.find_where(row => row.contains("Seam")) else panic("there's no seam")
  expect rows[seam + 1].contains("Panels") and not text_after("\t\t").contains("Panels")

  (screen, text) = typing("{to_panels}{each("0", "13", "2.5")}\r", barrel(850, 1000))
  expect screen.app.design() == barrel(850, 1000)
  expect text.contains("Panels must be a whole number from 1 to 12.")
}

test "one arrow splits a barrel that's too large, and it's then exported at once" {
  text = text_after("{to_panels}{right}", barrel(850, 1000))
  expect text.contains(each("Barrel 1a, flat: 1360.1", "Barrel 1b", "Every piece fits the sheet"))
  expect text_after("{to_panels}{right}u", barrel(850, 1000)).contains("it needs 2695.35 x 1000.00")
  expect text_after("{to_panels}{right}e", barrel(850, 1000)).contains("Exported")
  expect Fs.files["patterns/engine.svg"].contains(">Barrel 1b: 1360.18 x 1000.00 mm")
}

test "Tab shows each panel's own pattern and tables, with its section's measurements" {
  text = text_after("\t", barrel(850, 1000, 2))
  expect text.contains(each("Piece 2 of 2", "Barrel 1b, flat:", "Barrel 1, step 10", "850 mm"))
  expect text_after("t\t", barrel(850, 1000, 2))
    .contains(each("Tables for Barrel 1b", "Barrel 1b: blank"))
}

test "only the panel that's too large is flagged, and the question names it" {
  expect flagged_rows(text_after("", wide_cone())) == ["Cone 1a ! TOO LARGE"]
  asked = text_after("e", wide_cone())
  expect asked.count("Cone 1a is too large") == 2 and not asked.contains("Cone 1b is")
  _ = text_after("en", wide_cone())
  expect Fs.files.is_empty()
}

test "the status line shows the flag of the selected panel" {
  expect text_after("\t", barrel(850, 2600, 3)).contains("Barrel 1b is too large")
}

test "nothing is exported while a panel has no room for its overlap" {
  design = Design { ..barrel(100, 300, 12), overlap: 26.18 }
  expect text_after("ey", design).contains("Not exported: Barrel 1a has no room")
  expect Fs.files.is_empty()
  expect text_after("e", Design { ..design, overlap: 26.17 }).contains("Exported")
  expect Fs.files["patterns/engine.txt"].utf8_lossy().count(": blank 52.3") == 12
}

test "or while one lies in a hole" {
  var design = banded(100, 400)
  design.sections[1] = Section { length: 100, seam: 345, panels: 12 }
  text = text_after("ey", design)
  expect text.contains("Not exported: Barrel 2a lies in the hole of Dome 1.")
    and Fs.files.is_empty()
  expect flagged_rows(text)[..2] == ["Barrel 2a ! FAULT", "Barrel 2b ! CUT THROUGH"]
}

test "a section that's cut through is listed once, and shows with each of its panels" {
  var design = banded(100, 400)
  design.sections[1] = Section { length: 100, seam: 315, panels: 4 }
  expect flagged_rows(text_after("", design))
    == ["a", "b", "c", "d"].map(letter => "Barrel 2{letter} ! CUT THROUGH")

  // The status line has it too.
  asked = text_after("e", design)
  expect asked.contains("export anyway") and asked.count(cut_flag) == 2
  expect text_after("j", design).count("! {cut_flag}") == 1 and Fs.files.is_empty()
  expect text_after("ey", design).contains("Exported")
  expect Fs.files["patterns/engine.txt"].utf8_lossy().count("x 100.00 down") == 4
}

test "f gives the fewest panels that fit, even if that's fewer, and one u undoes it" {
  start = barrel(1550, 1200, each(1, 6))
  (screen, text) = typing("{each("", back_tab)}f", start)
  expect screen.app.design() == barrel(1550, 1200, 2)
  expect text.contains("Barrel 1 now has 2 panels") and text.contains("flat: 2459.7")
  expect typing("fu", start).0.app.design() == start
  expect text_after("ff", start).contains("Barrel 1 already has 2 panels")
}

test "f turns the blanks across the sheet, if that's what it takes" {
  screen = typing("f", barrel(1550, 1400)).0
  expect screen.app.jacket.pieces.size == 4
  for piece in screen.app.jacket.pieces {
    expect (piece.blank.across - 1242.37).abs() <= 0.02 and piece.blank.down == 1400
  }
}

test "f leaves a cone's seam where it is, and then nothing is flagged" {
  app = typing("f", wide_cone()).0.app
  expect app.design().sections == [Section { ..wide_cone().sections[0], panels: 3 }]
  expect app.jacket.flags().is_empty()
}

test "f changes nothing if no count will do, or an upright is selected, and says why" {
  (keys, design, reason) = each(
    ("f", barrel(1550, 2600, 3), "No count fits Barrel 1"),
    ("\t\tf", Design.sample(), "Dome 1 is an upright, which stays in one piece."),
  )
  (screen, text) = typing(keys, design)
  expect screen.app.design() == design and text.contains(reason)
}

test "the help tells of f, and of panels" {
  expect text_after("?").contains("fit the selected section to the sheet")
  expect text_after("?{page_down}").contains("from 1 to 12 panels")
  expect help_text.lines().all(line => line.size <= 74)
}

test "f acts only on the drawing" {
  expect typing("{each("z", "t", "j", "?", "e")}f", wide_cone()).0.app.design() == wide_cone()
}

const to_round_to = "{up}{up}{up}"

test "Round to is below Tolerance, and refuses what isn't on its list" {
  rows = text_after(each("", "\t", "\t\t")).lines()
  tolerance = rows.find_where(row => row.contains("Tolerance")) else panic("there's no tolerance")
  expect rows[tolerance + 1].contains("Round to") and rows[tolerance + 1].contains(" 0.01 mm")

  (screen, text) = typing("{to_round_to}{each("0", "0.25", "2")}\r", barrel(640, 1000))
  expect screen.app.design() == barrel(640, 1000)
  expect text.contains("Round to must be 0.01, 0.1, 0.5 or 1.")
}

test "the arrows move Round to along its list, whatever the step, and stop at its ends" {
  start = "{"s".repeat(each(0..4))}{to_round_to}"
  expect [0, 1, 2, 3, 4].map(presses => design_after("{start}{right.repeat(presses)}").round_to)
    == [0.01, 0.1, 0.5, 1, 1]
  expect [1, 2, 3, 4].map(presses => design_after("{start}1\r{left.repeat(presses)}").round_to)
    == [0.5, 0.1, 0.01, 0.01]
  expect design_after("{start}{right.repeat(4)}u").round_to == 0.5
}

test "the screen, the tables under t and the export follow Round to" {
  keys = "{to_round_to}1\r"
  expect text_after(keys).contains("Barrel 1, flat: 2036 x 1000 mm")
  expect text_after("{keys}t").contains(each("blank 2036 across x 1000 down", "rounded to 1 mm"))
  expect text_after("{keys}j").contains("1000.00    1000.00")
  expect text_after("{keys}e", barrel(850, 1000, 2)).contains("Exported")
  expect Fs.files["patterns/engine.txt"].contains("Barrel 1b: blank 1361 across x 1000 down")
}

test "nothing is exported if the rounded edges miss the tolerance" {
  design = Design { ..barrel(640, 1000), tolerance: 0.1, round_to: 1 }
  expect text_after("ey", design).contains("Not exported: Barrel 1 misses the tolerance at marks")
  expect Fs.files.is_empty()
  expect text_after("{to_round_to}0.1\re", design).contains("Exported")
}

test "the help tells of Round to" {
  expect text_after("?{page_down.repeat(3)}").contains("Round to is 0.01, 0.1, 0.5 or 1 mm")
}

test "j and t show a rounding fault as far as its amount" {
  text = text_after(each("j", "t"), Design { ..barrel(640, 1000), tolerance: 0.3, round_to: 1 })
  (page, _) = text.cut_text("╰")
  expect page.contains("! Barrel 1 misses the tolerance at marks {each("1-12", "13-24")} when")
  expect page.count("the edges differ by 0.38") == 2
}

// What can be read on a page, from top to bottom, with its rows run together.
// The status line is left out, since it's no part of a list.
fn read_through(keys: Str, design: Design) -> Text {
  var screen = new_screen(design), session = ui.Session.new((80, 24)), seen = "", last = ""
  session.send_keys(keys, uses_alt: false)
  loop {
    text = render(edit session, edit screen)
    if text == last { return seen.words().list().join(" ") }
    for char in text.cut_text("╰").0.chars {
      seen.push_char(if Int(char) < 128 { char } else { ' ' })
    }

    last = text
    session.send_keys(down.repeat(5), uses_alt: false)
  }
}

test "every flag can be read in full, under j and under t" (seed: u64) {
  design = Design {
    ..boiler.hilly_in_panels(seed),
    tolerance: 0.3,
    round_to: each(0.5, 1),
    sheet: Sheet { length: 200, width: 200 },
  }

  patterns = jacket.Jacket(design)
  (joints, first_tables) = (read_through("j", design), read_through("t", design))
  for flag in patterns.flags() {
    expect joints.contains("! {patterns.describe(flag)} ")
    if flag.shows_with(design.pieces()[0]) {
      expect first_tables.contains("! {patterns.describe(flag)} ")
    }
  }
}

test "so can the longest that the question lists" {
  step = Section { length: 50_000, panels: 2, taper: Taper { rear_diameter: 9000 } }
  var design = barrel(10_000, 50_000, 2)
  design.sections = List.filled(9, Section { length: 100 }) + [design.sections[0], step]
  patterns = jacket.Jacket(design)
  asked = text_after("e", design) + text_after("e{page_down}", design)
  expect patterns.flags().size == 13
  for flag in patterns.flags() { expect asked.contains("{patterns.describe(flag)} ") }
}

test "f fits a barrel whose overlap is an inch, and the design keeps what was typed" {
  start = Design { ..barrel(870, 1000), overlap: 25.4, round_to: 1 }
  (screen, text) = typing("fe", start)
  expect screen.app.design() == start.with_panels(0, 2) and screen.app.jacket.flags().is_empty()
  expect text.contains(each("25.4 mm", "flat: 1393 x 1000 mm", "Exported"))
  expect text_after("fj", start).contains("overlap 25.4 mm (made 26), tolerance 1 mm")
}
