// Typing a number on the screen.
import system { FakeDisk }
import ./app { App }
import ./design { Design }
import ./keyboard {
  back_tab, design_after, down, escape, left, new_screen, pressing, render, right, text_after, up,
}

with Fs, Disk, FileInfo, FileControl = FakeDisk.new()

test "a number can be typed, corrected or abandoned" {
  expect design_after("812.59\x7f\r").sections[0].length == 812.5
  expect design_after("{up}{up}{up}{up}.5\r").tolerance == 0.5
  expect design_after("812{each(escape, down, "\t")}\r") == Design.sample()
  expect text_after("0\r").contains("Length must be from 1 to 50000.")
  expect text_after(each("1-2\r", "1.234\r", "99999999999999999999\r"))
    .contains("Length needs a number, with up to 2 decimals.")
}

test "a stray key can be rubbed out, and is ignored before a number" {
  expect design_after(each("812,\x7f.5\r", "k 812.5\r")).sections[0].length == 812.5
}

test "a letter can be rubbed out, and is a command again once the number is gone" {
  var shorter = Design.sample()
  shorter.sections[0].length = 800
  keys = "80c\x7f0\r"
  expect design_after(keys) == shorter
  coned = design_after("{keys}5{escape}c")
  expect coned.sections.size == 3 and coned.sections[0].length == 800
  expect design_after("{keys}5{escape}c5\x7fu") == shorter
}

test "Esc, Tab and the arrows drop a number, and do their usual jobs" {
  key = each(escape, "\t", back_tab, up, down, left, right)
  expect text_after("80cm{key}") == text_after(key)
}

test "Enter never takes a number other than the one that was typed" {
  stray = Char(u8(each(32..127)))
  if stray.is_digit() or stray == '.' { return }
  begun = each("1", "12", "123", "1.")
  expect design_after("{begun}{stray}{each("", "5")}\r") == Design.sample()
}

test "nor does it take the end of one that began with a comma, or had a fraction" {
  expect design_after("{each(",5", "12½", "1 1/2")}\r") == Design.sample()
}

test "a decimal comma doesn't make a number ten times as large" {
  (screen, text) = pressing("812,5\r")
  expect screen.app.design().sections[0].length == 1000
  expect text.contains("Length needs a number")
}

test "a space after the first digit isn't dropped" {
  (screen, text) = pressing("1 250\r")
  expect screen.app.design().sections[0].length == 1000
  expect text.contains("Length needs a number")
}

// There's something to undo and to redo, so that every command would leave a trace.
test "whatever is typed into a number does nothing else, in any field" (
  choices: [u8; 6],
  field_steps: u8,
  piece_steps: u8,
) {
  keys = "0123456789.,-".char_list()
  printable = List.filled_by(95, at => Char(u8(32 + at))) + "½°é×".char_list()
  typed = "{keys[choices[0] % keys.size]}"
    + choices[1..].map(choice => "{printable[choice % printable.size]}").join("")

  var screen = new_screen(), session = ui.Session.new((80, 24))
  start = "ppu{"\t".repeat(piece_steps % 4)}{down.repeat(field_steps % 11)}"
  session.send_keys(start, uses_alt: false)
  _ = render(edit session, edit screen)
  before = copy screen
  session.send_keys(typed, uses_alt: false)
  text = render(edit session, edit screen)
  expect screen.app == before.app and screen.step == before.step and screen.page is :drawing
  expect not session.has_quit() and not screen.is_confirming_export and Fs.files.is_empty()
  expect text.contains("{typed}_") and text.contains("Enter sets it  Esc drops it")

  session.send_keys(each(escape, "\x7f".repeat(choices.size)), uses_alt: false)
  expect not render(edit session, edit screen).contains("Enter sets it")
  expect screen.app == before.app and not screen.typed.is_begun()
}

test "a letter in a sheet's length doesn't remove a barrel" {
  (screen, text) = pressing("{up}{up}2000x1000\r")
  expect screen.app.design() == Design.sample()
  expect text.contains("Sheet length needs a number, with up to 2 decimals.")
}

test "a unit in a length is refused, and isn't a command" {
  var screen = new_screen(), session = ui.Session.new((80, 24))
  for typed in ["80cm", "3ft", "1e3q", "1e3"] {
    session.send_keys("{typed}\r", uses_alt: false)
    expect render(edit session, edit screen).contains("Length needs a number")
  }

  expect screen.page is :drawing and not session.has_quit() and Fs.files.is_empty()
  expect screen.app == App(Design.sample())
}

test "a refusal stays on the screen until a number is entered, even if one is dropped" {
  refusal = "Length must be from 1 to 50000."
  expect text_after("0\r9{each("", escape, "\x7f")}").contains(refusal)
  expect not text_after("0\r900\r").contains(refusal)
}
