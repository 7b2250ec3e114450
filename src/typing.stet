// Typing a number: all the keys that begin it, add to it, drop it and enter it.
import extra/term_ui as ui

const first_chars = "0123456789.,-"

pub const hint = "Enter sets it  Esc drops it  Backspace takes back a character"

// A number that hasn't been entered yet.
pub type TypedNumber { pub readonly text: Text }

pub fn TypedNumber.new() -> TypedNumber { TypedNumber { text: "" } }

pub fn TypedNumber.is_begun(self) -> Bool { not @text.is_empty() }

// Returns what was typed, when Enter is pressed. The first `ui.is_pressed` to ask about a key gets
// it, so call this before anything else asks about Esc.
pub fn TypedNumber.read_keys(edit self) -> Text? {
  for char in first_chars.chars {
    if ui.is_pressed(:char(char)) { @text.push_char(char) }
  }

  if not @is_begun() { return none }

  // This sees each key before any `ui.is_pressed` does, even one that was called earlier.
  ui.intercept_keys(event => match event {
    // No character is a command now. None is skipped either, or 1 1/2 would be 112.
    :key(:char(char), :plain | :shift) => {
      @text.push_char(char)
      true
    }
    // These drop the number, and go on to their usual jobs.
    :key(:up | :down | :left | :right, :plain) | :key(:tab, :plain | :shift) => {
      @text.clear()
      false
    }
    else => false
  })

  if ui.is_pressed(:backspace) { _ = @text.pop() }
  if ui.is_pressed(:escape) { @text.clear() }
  if ui.is_pressed(:enter) { replace(edit @text, "") } else { none }
}
