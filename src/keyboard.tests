// Presses keys on a screen of 80 by 24 that has no terminal, and reads what it shows.
import extra/term_ui as ui
import ./app { App }
import ./design { Design }
import ./export { Destination }
import ./view { Screen, show }

pub const up = "\x1b[A"
pub const down = "\x1b[B"
pub const right = "\x1b[C"
pub const left = "\x1b[D"
pub const page_down = "\x1b[6~"
pub const back_tab = "\x1b[Z"
pub const escape = "\x1b"

// From a barrel's Length.
pub const to_panels = "{down}{down}{down}"
pub const to_round_to = "{up}{up}{up}"

pub fn new_screen(design: Design = Design.sample()) -> Screen {
  Screen { app: App(design), destination: Destination { folder: "patterns", name: "engine" } }
}

pub fn render(edit session: ui.Session, edit screen: Screen) -> Text {
  session.render((edit provider) => with ui.View = edit provider { show(edit screen) }).text()
}

pub fn pressing(keys: Str, design: Design = Design.sample()) -> (Screen, Text) {
  var screen = new_screen(design), session = ui.Session.new((80, 24))
  session.send_keys(keys, uses_alt: false)
  text = render(edit session, edit screen)
  (screen, text)
}

pub fn text_after(keys: Str, design: Design = Design.sample()) -> Text { pressing(keys, design).1 }

pub fn design_after(keys: Str) -> Design { pressing(keys).0.app.design() }

// The rows of the list of pieces that have a verdict.
pub fn flagged_rows(text: Str) -> List<Text> {
  text.lines()
    .filter(line => line.contains("! "))
    .map(line => line.split_text("│").list()[1].words().list().join(" "))
}
