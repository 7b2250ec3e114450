import codec
import json
import sha256
import system { FakeDisk, FsError }
import ./boiler { barrel, sample_with }
import ./design { Design, Sheet }
import ./measure { Mm }

with Fs, Disk, FileInfo, FileControl = FakeDisk.new()

fn export_barrel() {
  save(Jacket(barrel()), Destination { folder: "shop", name: "engine" }, false)
}

fn check_left_alone(other: [u8]) {
  if each(false, true) { export_barrel() }
  Fs.files["shop/engine.{each("txt", "svg")}"] = copy other
  before = copy Fs.files
  expect export_barrel() fails InTheWay { .. }
  expect Fs.files == before
}

test "an export changes nothing if either of its names holds some other file" (other: List<u8>) {
  // That one is an export's own.
  if other != unfinished.bytes { check_left_alone(other) }
}

test "or a design" (design: Design) { check_left_alone(json.encode(design)) }

test "or something that looks like an export, or quotes one" {
  check_left_alone(
    each(
      "<svg xmlns='http://www.w3.org/2000/svg'><circle r='320'/></svg>",
      "Sheet 2 of 3",
      "Ask Jo about this:\n{tables.for_jacket(Jacket(barrel()))}",
      "It says 100 mm: check this after printing",
    )
  )
}

test "or a file that can't be read, for whatever reason" {
  reason = each(FsError.all.filter(other => other is not :missing))
  name = each("svg", "txt")
  Fs.files["shop/engine.{name}"] = copy "Lagging is 25 thick.".bytes
  before = copy Fs.files

  // The drawing is read first.
  if name == "txt" { Fs.read.answer_next(:failed(:missing)) }
  Fs.read.answer_next(:failed(reason))
  expect export_barrel() fails io.Error { .. }
  expect Fs.files == before
}

fn check_replaced() {
  export_barrel()
  expect Fs.files["shop/engine.svg"] == svg.draw(Jacket(barrel()))
  expect Fs.files["shop/engine.txt"] == tables.for_jacket(Jacket(barrel()))
}

test "an export replaces that of any other design" (seed: u64) {
  earlier = Jacket(boiler.hilly(seed))
  Fs.files["shop/engine.svg"] = svg.draw(earlier).into_bytes()
  Fs.files["shop/engine.txt"] = tables.for_jacket(earlier).into_bytes()
  check_replaced()
}

test "an export replaces one that stopped at any step" {
  if each(false, true) { export_barrel() }
  Fs.failing_changes = [Fs.changes_tried + each(0..20)]
  export_barrel() catch _ {}
  Fs.failing_changes = []
  check_replaced()
}

// All that's exported, but for the numbers that are printed on the templates.
fn digest_of_lines(designs: [Design]) -> Text {
  var exports = sha256.Sha256.new()
  for design in designs {
    patterns = Jacket(design)
    for row in svg.draw(patterns).lines() {
      if not row.contains("text-anchor='middle'") { exports.add(row) }
    }

    exports.add(tables.for_jacket(patterns))
  }

  codec.hex(exports.digest())
}

// The digest is of what the program wrote before a section could have several panels.
test "designs with one panel in every section keep the tables and lines that they always had" {
  designs = [Design.sample()] + List.filled_by(20, seed => boiler.hilly(u64(seed)))
  expect digest_of_lines(designs)
    == "8e166fdb1fcaec3da9060165ddbd463dc06c7f64331b55486feaf2d66d8160da"
}

// This digest is of what it wrote before the tables could be rounded.
test "so do designs in panels, unless they're rounded" {
  designs = List.filled_by(20, seed => {
    Design { ..boiler.hilly_in_panels(u64(seed)), sheet: Sheet { width: 150 } }
  })

  expect digest_of_lines(designs)
    == "da51cb0eb6d29852f2c144e073162b0b8cec296fac722f32b53148e40d303ab4"
}

test "numbers that were well placed are where they always were" {
  var in_panels = Design.sample(), drawings = sha256.Sha256.new()
  for edit section in in_panels.sections { section.panels = 3 }
  band = barrel(length: 20)
  for design in [Design.sample(), in_panels, barrel(), band] {
    drawings.add(svg.draw(Jacket(design)))
  }

  expect codec.hex(drawings.digest())
    == "56d7ceb475440537c5f328e981d4f76263a2c4721f094b4fe2b8f524a0e38c63"
}

test "rounded designs keep their tables and lines, if the overlap is a multiple of Round to" {
  overlaps: [Mm; 3] = [25.4, 12.5, 20]
  steps: [Mm; 3] = [0.1, 0.5, 1]
  designs = List.filled_by(12, seed => Design {
    ..boiler.hilly_in_panels(u64(seed)),
    overlap: overlaps[seed % 3],
    round_to: steps[seed % 3],
  })

  expect digest_of_lines(designs)
    == "8e917df38d55eaa320c351b6667b0364d76f33ee3d75a934b4d6a1cb4546c890"
}

test "so do designs in panels that meet the finest tolerance" {
  designs =
    [6, 13, 31, 203].map(seed => Design { ..boiler.hilly_in_panels(u64(seed)), tolerance: 0.05 })
  expect digest_of_lines(designs)
    == "c01066b865884a8034503533a1450721bf6370d7501f16c72dda3f6a81df46e7"
}

test "and so does the sample, with its dome across the ring" {
  designs = [840, 850, 1070].map(position => sample_with(boiler.mm(position)))
  expect digest_of_lines(designs)
    == "e8b17892c71c8c01d9cd902852cb0faf6901b8cbe41554d483565cef9a369760"
}
