// The measurements for marking out, as plain text for the screen or a file.
import unicode
import ./jacket { Flag, Jacket }
import ./listing
import ./measure { brief }
import ./pattern { Line }
import ./piece { Piece }
import ./rounding { rounds_tables }

const how_edges_are_measured = "Edges are measured in straight lines from mark to mark."

pub fn for_piece(jacket: Jacket, piece: Piece) -> Text { page(jacket, jacket.flags(), piece) }

fn page(jacket: Jacket, flags: [Flag], piece: Piece) -> Text {
  (across, down) = (piece.text(piece.blank.across), piece.text(piece.blank.down))
  var text = "{piece.name}: blank {across} across x {down} down\n"
  if rounds_tables(piece.round_to) {
    text.add("Figures are rounded to {brief(piece.round_to)} mm.\n")
  }

  text.add("Measure in mm from the blank's top left corner, on its outside face.\n")
  for flag in flags {
    if flag.shows_with(piece.id) { text.add("! {jacket.describe(flag)}\n") }
  }

  for line in listing.lines_of(piece) { text.add("\n{for_line(piece, line)}") }
  text
}

fn for_line(piece: Piece, line: Line) -> Text {
  var rows: List<List<Text>> = [["Mark", "Across", "Down", "From last"]]
  for index, point in line.points {
    name = if point.label is :mark(number) { "{number}" } else { "-" }
    var row: List<Text> = [name, piece.text(point.across), piece.text(point.down)]
    if index > 0 {
      last = line.points[index - 1]
      step = rounding.distance(point.across - last.across, point.down - last.down, piece.round_to)
      row.push(piece.text(step))
    }

    rows.push(row)
  }

  action = if line.role is :guide { "scribe, don't cut" } else { "cut" }
  "{line.title} ({action})\n{unicode.format_table(rows, [:right, :right, :right, :right])}"
}

// The job's settings, everything that's flagged, and how well each pair of edges agrees.
pub fn summary(jacket: Jacket) -> Text {
  design = jacket.design
  var text = "Sheet {brief(design.sheet.length)} x {brief(design.sheet.width)} mm, "
  text.add("overlap {brief(design.overlap)} mm")
  if design.made_overlap() != design.overlap { text.add(" (made {brief(design.made_overlap())})") }
  text.add(", tolerance {brief(design.tolerance)} mm\n")
  for flag in jacket.flags() { text.add("! {jacket.describe(flag)}\n") }

  var rows: List<List<Text>> = [["Joint", "Marks", "One edge", "The other", "Difference"]]
  for joint in jacket.joints {
    (one, other) = joint.lengths
    rows.push([joint.title, joint.marks, "{one}", "{other}", "{joint.difference()}"])
  }

  text.add("\n{unicode.format_table(rows, [:left, :left, :right, :right, :right])}\n")
  text.add("{how_edges_are_measured}\n")
  text + "An end of the boiler is compared with its true girth.\n"
}

pub fn for_jacket(jacket: Jacket) -> Text {
  var text = summary(jacket)
  flags = jacket.flags()
  for piece in jacket.pieces { text.add("\n{"=".repeat(70)}\n{page(jacket, flags, piece)}") }
  text
}

// Whether a file is one that `for_jacket` wrote, in this version or an earlier one.
pub fn is_report(file: [u8]) -> Bool {
  file.starts_with("Sheet ") and file.contains(how_edges_are_measured)
}
