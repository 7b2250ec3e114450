// The JSON file that a design is kept in.
import file_changes { Snapshot }
import json
import ./design { Design }

// `design` is what the file holds, or none if it hasn't been made yet.
pub type DesignFile { path: Path, seen: Snapshot, pub readonly design: Design? }

pub fn DesignFile.open(path: Path) -> DesignFile {
  seen = file_changes.snapshot(path)
  saved: Design? = if seen.bytes is some(bytes) { json.decode_saved<Design>(bytes) } else { none }
  DesignFile { path, seen, design: saved }
}

// Fails if something else has written the file, such as a second copy of this program.
pub fn DesignFile.save(edit self, latest: Design) {
  if @design == latest { return }
  text = "{json.pretty(json.encode(latest))}\n"
  @seen.replace_if_unchanged(@path, text)
  @seen = Snapshot { bytes: text.into_bytes() }
  @design = latest
}

pub proof fn reads_back(saved: Design) {
  claim json.try_decode<Design>(json.encode(saved)) == saved
}
