// The JSON file that a design is kept in.
import file_changes { Snapshot }
import json
import ./design { Design }

pub type DesignFile {
  path: Path,
  seen: Snapshot,
  pub readonly design: Design?,  // What was last known to be in the file, if anything is yet.
  failed_text: Text? = none,     // What the last save was writing, if that failed.
  has_written: Bool = false,
}
  claim if @design is some(saved) { @seen.bytes is some(bytes) and opens_as(bytes, saved) }

spec fn opens_as(bytes: [u8], design: Design) -> Bool {
  is_utf8(json.unmarked(bytes)) and json.means_as_saved(json.unmarked(bytes), design)
}

fn design_in(bytes: [u8]) -> Design {
  claim if succeeds { opens_as(bytes, result) }
  claim every saved: Design {
    if opens_as(bytes, saved) { succeeds and result == saved }
  }

  json.decode_saved<Design>(bytes)
}

fn text_for(design: Design) -> Text {
  claim opens_as(result, design)

  "{json.pretty(json.encode(design))}\n"
}

pub fn DesignFile.open(path: Path) -> DesignFile {
  claim never uses files except [file_changes.snapshot]
  claim if succeeds {
    last file_changes.snapshot returned found
      and result.seen.bytes == found.bytes
      and (result.design is none) == (found.bytes is none)
  }

  seen = file_changes.snapshot(path)
  saved: Design? = if seen.bytes is some(bytes) { design_in(bytes) } else { none }
  DesignFile { path, seen, design: saved }
}

pub fn DesignFile.has_saved(self, latest: Design) -> Bool {
  @failed_text is none and @design == latest
}

// Fails if something else has written the file, such as a second copy of this program.
pub fn DesignFile.save(edit self, latest: Design) {
  // It writes only what opens as this design, and only over what it read or wrote itself.
  claim never uses files except [file_changes.snapshot, Snapshot.replace_if_unchanged]
  claim before Snapshot.replace_if_unchanged(expected, _, bytes, _) {
    opens_as(bytes, latest)
      and (expected.bytes == (old self).seen.bytes
        or ((old self).failed_text is some(ours)
          and expected.bytes is some(found)
          and found == ours.bytes))
  }

  claim if succeeds {
    @has_saved(latest) and (old @design == latest or Snapshot.replace_if_unchanged returned _)
  }

  // Once the file has held the fitter's work, no save succeeds without writing it or seeing it
  // there.
  claim if Snapshot.replace_if_unchanged returned _ or old @has_written { @has_written }
  claim if succeeds and @has_written {
    Snapshot.replace_if_unchanged returned _
      or (last file_changes.snapshot returned found and found.bytes == @seen.bytes)
  }

  claim if fails { not @has_saved(latest) }

  @look_after_failure()
  if @design == latest and (not @has_written or @is_intact()) { return }
  text = text_for(latest)
  @failed_text = text
  @seen.replace_if_unchanged(@path, text)
  (@seen, @design, @failed_text) = (Snapshot { bytes: text.into_bytes() }, latest, none)
  @has_written = true
}

// If the file can't be read, the save that follows says why.
fn DesignFile.is_intact(self) -> Bool {
  now = file_changes.snapshot(@path) catch _ { return false }
  now.bytes == @seen.bytes
}

// A save can fail after it has replaced the file. That text is then ours to replace, and the design
// has to be saved again, even if it's back to what it was before.
fn DesignFile.look_after_failure(edit self) {
  text = @failed_text else return
  now = file_changes.snapshot(@path)
  if now.bytes is some(bytes) and bytes == text.bytes { (@seen, @design) = (now, none) }
  @failed_text = none
}

pub proof fn reads_back(saved: Design) { claim design_in(text_for(saved)) == saved }
