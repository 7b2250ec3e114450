// Writes the templates and the tables that go to the workshop.
import io
import ./jacket { Jacket, edges_agree, fits_together }
import ./pattern
import ./svg
import ./tables

// The files are NAME.svg and NAME.txt, so an export leaves nothing behind of the one before it.
pub data Destination { folder: Path, name: Text }

pub type Refusal = has_faults | too_large

pub fn save(patterns: Jacket, to: Destination, allows_too_large: Bool) {
  claim before io.save(_, _) {
    patterns.faults.is_empty()
      and edges_agree(patterns.joints, patterns.design.tolerance)
      and fits_together(patterns.design, pattern.edge_lengths(patterns.pieces))
      and (allows_too_large or every piece in patterns.pieces { piece.fits(patterns.design.sheet) })
  }

  // It writes this jacket's drawing and tables, and refuses nothing that's sound.
  claim if succeeds {
    io.save.calls.size == 3
      and any io.save(_, drawing) returned _ { drawing == svg.draw(patterns).bytes }
      and last io.save(_, report) returned _
      and report == tables.for_jacket(patterns).bytes
  }

  claim if fails Refusal(_) {
    not patterns.faults.is_empty()
      or (not allows_too_large
        and any piece in patterns.pieces { not piece.fits(patterns.design.sheet) })
  }

  claim never uses files except [io.make_folders, io.save]

  if not patterns.faults.is_empty() { fail Refusal.has_faults }
  if not allows_too_large and not patterns.flags().is_empty() { fail Refusal.too_large }

  io.make_folders(to.folder)

  // The old tables go first, so that they're never found beside templates with other numbers.
  io.save("{to.folder}/{to.name}.txt", "This export didn't finish, so don't cut from it.\n")
  io.save("{to.folder}/{to.name}.svg", svg.draw(patterns))
  io.save("{to.folder}/{to.name}.txt", tables.for_jacket(patterns))
}
