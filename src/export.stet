// Writes the templates and the tables that go to the workshop.
import io
import ./jacket { Jacket, edges_agree }
import ./svg
import ./tables

// The files are NAME.svg and NAME.txt, so an export leaves nothing behind of the one before it.
pub data Destination { folder: Path, name: Text }

pub type Refusal = has_faults | too_large

pub fn save(patterns: Jacket, to: Destination, allows_too_large: Bool) {
  claim before io.save(_, _) {
    patterns.faults.is_empty()
      and edges_agree(patterns.joints, patterns.design.tolerance)
      and (allows_too_large or every piece in patterns.pieces { piece.fits(patterns.design.sheet) })
  }

  claim never uses files except [io.make_folders, io.save]

  if not patterns.faults.is_empty() { fail Refusal.has_faults }
  if not allows_too_large and not patterns.flags().is_empty() { fail Refusal.too_large }

  io.make_folders(to.folder)
  io.save("{to.folder}/{to.name}.svg", svg.draw(patterns))
  io.save("{to.folder}/{to.name}.txt", tables.for_jacket(patterns))
}
