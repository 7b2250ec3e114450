// These tests run whole copies of the program on a simulated machine.
import server/scenarios { becomes_true, read_file, start_command, write_file }
import ./main

fn file_has(text: Str) -> Bool {
  read_file("engine.json") is some(saved) and saved.contains(text)
}

test "a change is saved without quitting, so it outlives a kill" with scenarios {
  scenarios.run(main.main, autostart: false, () => {
    first = start_command("engine.json", has_terminal: true)
    first.type_text("987\r")
    expect becomes_true(2s, () => file_has("987"))
    first.signal(:kill)

    second = start_command("engine.json", has_terminal: true)
    expect becomes_true(1s, () => second.terminal_output().contains("987 mm"))
  })
}

test "whatever fails during a save, the design opens as it was before or after" with scenarios {
  scenarios.run(main.main, autostart: false, () => {
    first = start_command("engine.json", has_terminal: true)
    first.type_text("987\rq")
    expect first.wait_for_exit(5s) == 0

    var is_saved = false
    simulate(() => {
      second = start_command("engine.json", has_terminal: true)
      second.type_text("876\rq")
      is_saved = second.wait_for_exit(1m) == 0
    })

    third = start_command("engine.json", has_terminal: true)
    expect becomes_true(1s, () => third.terminal_output().contains("Barrel 1"))
    shown = third.terminal_output()
    expect shown.contains("876 mm") or (shown.contains("987 mm") and not is_saved)
  })
}

test "of two copies that change one file at once, one saves and the other says that it can't"
    with scenarios {
  scenarios.run(main.main, autostart: false, () => {
    first = start_command("engine.json", has_terminal: true)
    second = start_command("engine.json", has_terminal: true)
    expect becomes_true(500ms, () => second.terminal_output().contains("Barrel 1"))
    first.type_text("987\rq")
    second.type_text("876\rq")

    codes = (first.wait_for_exit(5s), second.wait_for_exit(5s))
    expect if file_has("987") { codes == (0, 1) } else { codes == (1, 0) and file_has("876") }
  })
}

test "a design that's overwritten after it was saved is printed at the end" with scenarios {
  scenarios.run(main.main, autostart: false, () => {
    editor = start_command("engine.json", has_terminal: true)
    editor.type_text("987\r")
    expect becomes_true(2s, () => file_has("987"))
    write_file("engine.json", "shopping list")
    editor.type_text("q")
    expect editor.wait_for_exit(5s) == 1 and editor.terminal_output().contains(`"length":987`)
    expect file_has("shopping list")
  })
}
