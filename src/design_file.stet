// The JSON file that a design is kept in.
import file_changes { Snapshot }
import json
import ./design { Design }

pub type DesignFile {
  path: Path,
  seen: Snapshot,
  pub readonly design: Design?,  // What's safely in the file, if anything is yet.
  failed_text: Text? = none,     // What the last save was writing, if that failed.
}

pub fn DesignFile.open(path: Path) -> DesignFile {
  seen = file_changes.snapshot(path)
  saved: Design? = if seen.bytes is some(bytes) { json.decode_saved<Design>(bytes) } else { none }
  DesignFile { path, seen, design: saved }
}

pub fn DesignFile.has_saved(self, latest: Design) -> Bool {
  @failed_text is none and @design == latest
}

// Fails if something else has written the file, such as a second copy of this program.
pub fn DesignFile.save(edit self, latest: Design) {
  @look_after_failure()
  if @design == latest { return }
  text = "{json.pretty(json.encode(latest))}\n"
  @failed_text = text
  @seen.replace_if_unchanged(@path, text)
  (@seen, @design, @failed_text) = (Snapshot { bytes: text.into_bytes() }, latest, none)
}

// A save can fail after it has replaced the file. That text is then ours to replace, and the design
// has to be saved again, even if it's back to what it was before.
fn DesignFile.look_after_failure(edit self) {
  text = @failed_text else return
  now = file_changes.snapshot(@path)
  if now.bytes is some(bytes) and bytes == text.bytes { (@seen, @design) = (now, none) }
  @failed_text = none
}

pub proof fn reads_back(saved: Design) {
  claim json.try_decode<Design>(json.encode(saved)) == saved
}
