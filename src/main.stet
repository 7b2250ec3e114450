// cladding FILE [--out FOLDER]
//
// Draws a boiler in side view, and unrolls its jacket into flat patterns.
import cli
import io
import json
import screen_io { ScreenIo }
import terminal
import extra/term_ui as ui
import ./app { App }
import ./design { Design }
import ./design_file { DesignFile }
import ./export { Destination }
import ./view { Screen }

// Unrolls the jacket of a boiler into flat patterns. The design is kept in FILE, which is created
// if it's missing. Press ? for the keys.
data Options {
  file: cli.File,
  out: cli.File?,  // export to this folder, and not to ./patterns
}

Options is cli.Cli { file as "FILE", out as "--out FOLDER" }

// Only .json is dropped from the name, so an export's names aren't the design's.
fn Options.destination(self) -> Destination {
  file_name = @file.text().split('/').last() else panic("a split has at least one part")
  Destination {
    folder: if @out is some(folder) { folder.path() } else { "patterns" },
    name: file_name.trim_suffix(".json"),
  }
}

// How long the program has to finish after a signal such as SIGTERM.
const time_to_stop = 5s
const save_interval = 1s

type State { screen: Screen, file: DesignFile }

// After a failure the fitter can carry on, and the save is tried again.
fn State.autosave(edit self) {
  if not @file.has_saved(@screen.app.design()) and ui.every("save", save_interval) {
    @screen.save_error.clear()
    @file.save(@screen.app.design()) catch e { @screen.save_error = "Not saved: {e}" }
  }
}

// Takes over the terminal, runs the view until it ends, and then puts the terminal back.
fn run_on_screen(edit state: State) -> ui.Ending {
  options = ui.Options { uses_mouse: false, uses_alt: false }
  (ending, received) = terminal.full_screen(time_to_stop, screen => with ScreenIo = screen.io() {
    ui.run(edit state, options, (edit draft, edit provider) => with ui.View = edit provider {
      view.show(edit draft.screen)
      draft.autosave()
    })
  })

  // If a signal stopped the program, it exits by that signal once main has returned.
  if received is some(signal) { Signals.exit_with_signal(signal) }
  ending
}

fn main() -> u8 {
  options = cli.read<Options>("cladding") catch e { return cli.report(e) }
  file = DesignFile.open(options.file.path()) catch e {
    return io.report(1, "cladding: can't read the design in {options.file}: {e}")
  }

  screen = Screen { app: App(file.design else Design.sample()), destination: options.destination() }
  var state = State { screen, file }
  ending = run_on_screen(edit state) catch e {
    return io.report(1, "cladding: can't use the terminal: {e}")
  }

  latest = state.screen.app.design()
  state.file.save(latest) catch e {
    Console.print(json.encode(latest))
    return io.report(1, "cladding: can't save the design, so it's printed above: {e}")
  }

  match ending {
    :quit => 0
    :interrupted => 130  // as a shell reports Ctrl-C
  }
}
