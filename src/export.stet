// Writes the templates and the tables that go to the workshop.
import io
import ./edges
import ./jacket { Jacket, edges_agree, fits_together, has_full_overlaps }
import ./rounding { rounds_tables }
import ./svg
import ./tables

// The files are NAME.svg and NAME.txt, so an export leaves nothing behind of the one before it.
pub data Destination { folder: Path, name: Text }

pub type Refusal = has_faults | has_warnings

// A file that has one of the export's names, and that no export wrote.
pub data InTheWay { name: Text }

const unfinished = "This export didn't finish, so don't cut from it.\n"

fn check_replaceable(path: Path) {
  // A file that can't be read may be anybody's.
  claim if succeeds {
    every io.read failed problem { problem.reason is :missing }
  }

  found = io.read(path) catch io.Error { reason: :missing, .. } { return }
  if not (svg.is_drawing(found) or tables.is_report(found) or found == unfinished.bytes) {
    fail InTheWay { name: path.display() }
  }
}

pub fn save(patterns: Jacket, to: Destination, allows_warnings: Bool) {
  claim before io.save(_, _) {
    patterns.faults.is_empty()
      and edges_agree(patterns.joints, patterns.design.tolerance)
      and fits_together(patterns.design, edges.drawn_lengths(patterns.pieces))
      and (allows_warnings or every piece in patterns.pieces { piece.fits(patterns.design.sheet) })
  }

  claim before io.save(_, _) {
    not rounds_tables(patterns.design.round_to)
      or (fits_together(patterns.design, edges.listed_lengths(patterns.pieces))
        and has_full_overlaps(patterns.design, patterns.pieces))
  }

  claim before io.save(_, _) { allows_warnings or patterns.design.is_uncut() }

  // It writes this jacket's drawing and tables, and refuses nothing that's sound.
  claim if succeeds {
    io.save.calls.size == 3
      and any io.save(_, drawing) returned _ { drawing == svg.draw(patterns).bytes }
      and last io.save(_, report) returned _
      and report == tables.for_jacket(patterns).bytes
  }

  claim if fails Refusal(_) {
    not patterns.faults.is_empty()
      or (not allows_warnings and not patterns.design.is_uncut())
      or (not allows_warnings
        and any piece in patterns.pieces { not piece.fits(patterns.design.sheet) })
  }

  claim before io.save(replaced, _) { check_replaceable(replaced) returned _ }
  claim never uses files except [io.read, io.make_folders, io.save]

  if not patterns.faults.is_empty() { fail Refusal.has_faults }
  if not allows_warnings and not patterns.flags().is_empty() { fail Refusal.has_warnings }

  drawing_path: Path = "{to.folder}/{to.name}.svg"
  tables_path: Path = "{to.folder}/{to.name}.txt"
  io.make_folders(to.folder)
  check_replaceable(drawing_path)
  check_replaceable(tables_path)

  // The old tables go first, so that they're never found beside templates with other numbers.
  io.save(tables_path, unfinished)
  io.save(drawing_path, svg.draw(patterns))
  io.save(tables_path, tables.for_jacket(patterns))
}
