// These tests run the real main on a fake terminal. Time is simulated, so waiting takes no time.
import sockets { FakeSignals }
import system { FakeDisk, FakeEnv, FakeLog, FakeStdin, FakeStdout }
import unix { FakeTerminal }
import extra/tui
import ./boiler { barrel }
import ./measure

with Env = FakeEnv { vars: Map(), arguments: ["engine.json"] },
  Fs, Disk, FileInfo, FileControl = FakeDisk.new(),
  Log = FakeLog.new(),
  Signals = FakeSignals.new(),
  Stdin = FakeStdin { input: [], stays_open: true },
  Stdout, Console = FakeStdout.new(),
  Terminal = FakeTerminal.new()

fn saved() -> Design { json.decode<Design>(Fs.files["engine.json"]) }

test "a design is saved at quitting, and carried on with the next time" {
  // If the q were lost, the program would rightly keep running.
  run_as_written()
  Stdin.after(1s, "900\rq")
  expect main() == 0 and Terminal.mode is :normal

  Stdin.after(1s, "pq")
  expect main() == 0
  expect saved().sections[0].length == 900 and saved().uprights.size == 2
}

test "the example in README.md runs as it's shown" {
  run_as_written()
  Stdin.after(1s, "900\r\x1b[B\x1b[B0\req")
  expect main() == 0 and saved().sections[0].length == 900
  front = """
    Barrel 1: blank 2035.62 across x 900.00 down
    Measure in mm from the blank's top left corner, on its outside face.

    Front edge (cut)
    Mark   Across  Down  From last
       1     0.00  0.00
       2   167.55  0.00     167.55
       3   335.10  0.00     167.55
    """
  hole = """
    Hole for Dome 1 (cut)
    Mark  Across    Down  From last
      61    0.00  720.00
      62   22.21  718.55      22.26
      63   25.00  718.16       2.82
    """
  expect Fs.files["patterns/engine.txt"].contains(each(front, hole))
}

test "a section that was saved without panels has one, and a new count is kept" {
  run_as_written()
  Fs.files["engine.json"] = copy `{"front_diameter":850,"sections":[{"length":1000}]}`.bytes
  expect DesignFile.open("engine.json").design is some(opened) and opened.sections[0].panels == 1

  Stdin.after(1s, "\x1b[B\x1b[B\x1b[B\x1b[Cq")
  expect main() == 0 and Fs.files["engine.json"].contains(`"panels": 2`)
  Stdin.after(1s, "eq")
  expect main() == 0 and Fs.files["patterns/engine.txt"].contains("Barrel 1b: blank")
}

test "a design that was saved without Round to has 0.01, and a new choice is kept" {
  run_as_written()
  Fs.files["engine.json"] = copy `{"front_diameter":640,"sections":[{"length":1000}]}`.bytes
  expect DesignFile.open("engine.json").design?.round_to == 0.01

  Stdin.after(1s, "{"\x1b[A".repeat(3)}{"\x1b[C".repeat(4)}uq")
  expect main() == 0 and Fs.files["engine.json"].contains(`"round_to": 0.5`)
  expect DesignFile.open("engine.json").design?.round_to == 0.5
}

test "an overlap that's made up is saved as it was typed" {
  run_as_written()
  Fs.files["engine.json"] =
    copy `{"front_diameter":700,"sections":[{"length":1000,"panels":2}],"round_to":1}`.bytes
  Stdin.after(1s, "{"\x1b[A".repeat(5)}25.4\req")
  expect main() == 0 and saved().overlap == 25.4
  expect Fs.files["patterns/engine.txt"].contains("overlap 25.4 mm (made 26), tolerance 1 mm")
}

test "two cones in twelve panels each are exported at the finest tolerance" {
  run_as_written()
  first = `{"length":716,"panels":12,"taper":{"rear_diameter":1599,"lie":"flat_top"}}`
  second = `{"length":575,"panels":12,"taper":{"rear_diameter":1749,"lie":"flat_bottom"}}`
  job = `{"front_diameter":1133,"overlap":0,"tolerance":0.05,"sections":[`
  Fs.files["engine.json"] = concat([job, first, ",", second, `]}`])
  Stdin.after(1s, "eq")
  expect main() == 0 and Fs.files["patterns/engine.txt"].utf8_lossy().count(": blank ") == 24
}

test "Ctrl-C saves, but isn't a success" {
  run_as_written()
  Stdin.after(1s, "p\x03")
  expect main() == 130 and saved().uprights.size == 2
}

test "SIGTERM saves, and the terminal is put back" {
  run_as_written()
  Stdin.after(400ms, "p")
  Signals.after(500ms, :term)
  _ = main()
  expect Terminal.mode is :normal and Signals.exit_signal == :term
  expect saved().uprights.size == 2
}

test "a design that can't be saved is reported, and printed at the end" {
  run_as_written()
  Fs.free_bytes = 0
  Stdin.after(1s, "987\r")
  Stdin.after(3s, "q")
  expect main() == 1
  expect Stdout.out.contains("Not saved") and Stdout.out.contains(`"length":987`)
}

test "a file that isn't a design is left alone" {
  contents = each(
    "shopping list",
    `{"front_diameter":600,"sections":[]}`,
    `{"front_diameter":0,"sections":[{"length":900}]}`,
    `{"front_diameter":600,"sections":[{"length":900,"seem":90}]}`,
    `{"front_diameter":600,"sections":[{"length":900,"panels":0}]}`,
    `{"front_diameter":600,"sections":[{"length":900,"panels":13}]}`,
    `{"front_diameter":600,"sections":[{"length":900,"panels":2.5}]}`,
    `{"front_diameter":600,"sections":[{"length":900}],"round_to":0.25}`,
    `{"front_diameter":600,"sections":[{"length":900}],"round_to":0}`,
    `{"front_diameter":600,"sections":[{"length":900}],"round_to":0.501}`,
  )
  Fs.files["engine.json"] = copy contents.bytes
  Stdin.after(1s, "q")
  expect main() == 1 and Fs.files["engine.json"] == contents
  expect Log.lines.any(line => line.contains("can't read the design"))
}

test "it says so if there's no terminal" {
  Terminal.attached = false
  expect main() == 1 and Log.lines.any(line => line.contains("can't use the terminal"))
}

test "an export is named after the design, and never overwrites it" {
  run_as_written()
  Env.arguments = ["./engine.txt", "--out", "."]
  Stdin.after(2s, "eq")
  expect main() == 0
  expect Fs.files.keys().sorted() == ["engine.txt", "engine.txt.svg", "engine.txt.txt"]
}

// The last of these comes after the file has been replaced.
const changes_in_a_save = 6

test "after one failure of the disk, at any step of a save, the latest design is still saved" {
  run_as_written()
  Fs.files["engine.json"] = json.encode(Design.sample()).into_bytes()
  Fs.failing_changes = [each(0..changes_in_a_save)]
  Stdin.after(1s, "987\r")
  (keys, length) = each(("", "987"), ("u", "1000"), ("876\r", "876"))
  Stdin.after(2500ms, "{keys}q")
  expect (main(), measure.brief(saved().sections[0].length)) == (0, length)
}

test "what something else wrote after a failed save is left alone" {
  Fs.failing_changes = [each(0..changes_in_a_save)]
  var file = DesignFile.open("engine.json")
  _ = file.save(Design.sample()) catch _ {}
  io.save("engine.json", "shopping list") catch _ { io.save("engine.json", "shopping list") }
  expect file.save(Design { ..Design.sample(), overlap: 0 }) fails io.Error { reason: :changed, .. }
  expect Fs.files["engine.json"] == "shopping list"
}

test "a change that can't be saved needn't be, once it's undone" {
  run_as_written()
  Fs.files["engine.json"] = json.encode(Design.sample()).into_bytes()
  Fs.free_bytes = 0
  Stdin.after(1s, "987\r")
  Stdin.after(3s, "uq")
  expect main() == 0 and saved() == Design.sample()
}

test "any design is opened as it was saved" (design: Design) {
  var file = DesignFile.open("engine.json")
  file.save(design)
  expect DesignFile.open("engine.json").design == design
}

test "the warning goes once a save has worked" {
  run_as_written()
  Fs.files["engine.json"] = json.encode(Design.sample()).into_bytes()
  Fs.failing_changes = [changes_in_a_save - 1]
  Stdin.after(1s, "987\r")
  Stdin.after(4s, "q")
  expect main() == 0

  var screen = tui.Pane.new(80, 24, 0)
  _ = screen.push(Stdout.out.cut_bytes("\x1b[?1049l").0)
  expect Stdout.out.contains("Not saved")
  expect screen.frame(0).text().contains("987 mm")
    and not screen.frame(0).text().contains("Not saved")
}

test "an export goes to the patterns folder, without the design's .json" {
  run_as_written()
  Stdin.after(2s, "eq")
  expect main() == 0
  expect Fs.files.keys().sorted() == ["engine.json", "patterns/engine.svg", "patterns/engine.txt"]
}

test "engine shares an export with engine.json, and replaces it, added notes and all" {
  run_as_written()
  Fs.files["engine.json"] = json.encode(barrel(length: 1000)).into_bytes()
  Fs.files["engine"] = json.encode(barrel(length: 900)).into_bytes()
  Stdin.after(1s, "eq")
  expect main() == 0
  Fs.files["patterns/engine.txt"].extend("Lagging is 25 thick.\n")

  Env.arguments = ["engine"]
  Stdin.after(1s, "eq")
  expect main() == 0
  expect Fs.files.keys().filter(name => name.starts_with("patterns/")).sorted()
    == ["patterns/engine.svg", "patterns/engine.txt"]
  report = Fs.files["patterns/engine.txt"]
  expect report.contains("blank 2035.62 across x 900.00 down") and not report.contains("Lagging")
}

type FileEvent = save(Bool) | overwrite(Bool) | remove | fail_change(u8)

fn one_of_two(is_first: Bool) -> Design {
  Design { ..Design.sample(), overlap: if is_first { 10 } else { 20 } }
}

test "whatever happens to the file, a save of the fitter's work succeeds only if it's there" (
  events: [FileEvent; 8],
) {
  Fs.files["engine.json"] = json.encode(Design.sample()).into_bytes()
  var file = DesignFile.open("engine.json")
  for event in events {
    match event {
      :overwrite(which) => Fs.files["engine.json"] = json.encode(one_of_two(which)).into_bytes()
      :remove => _ = Fs.files.swap_remove("engine.json")
      :fail_change(step) => Fs.failing_changes = [Fs.changes_tried + step % changes_in_a_save]
      :save(which) => {
        file.save(one_of_two(which)) catch _ { continue }
        expect Fs.files.has("engine.json") and saved() == one_of_two(which)
      }
    }
  }
}

test "a design that was only looked at isn't saved, whatever has happened to its file" {
  Fs.files["engine.json"] = json.encode(Design.sample()).into_bytes()
  var file = DesignFile.open("engine.json")
  Fs.files["engine.json"] = copy "shopping list".bytes
  file.save(Design.sample())
  expect Fs.files["engine.json"] == "shopping list"
}

test "a design that's safely saved needs no more room on the disk" {
  var file = DesignFile.open("engine.json")
  file.save(Design.sample())
  Fs.free_bytes = 0
  file.save(Design.sample())
}
