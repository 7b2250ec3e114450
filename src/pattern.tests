import math { pi }
import ./design { Sheet }
import ./piece { Blank, Piece }

const id = PieceId { part: :section(0) }

// A half circle of radius 100, with a mark at each end and one in the middle.
fn arch() -> Line {
  stops: [(F64, Label)] = [(0.0, :mark(1)), (pi / 2.0, :mark(2)), (pi, :mark(3))]
  points = follow(stops, angle => vec2(angle.cos(), angle.sin()) * 100.0)
  Line { piece: id, title: "Arch", role: :lower_edge, points }
}

test "a line is measured from mark to mark" {
  expect to_mm(arch().marked_length()) == 282.84
  expect to_mm(arch().stray()) == 29.29
}

test "a piece is measured from the corner of its blank" {
  piece = Piece(id, "Arch", [arch()])
  expect piece.blank == Blank { across: 200, down: 100 }
  expect piece.lines[0].measured_points() == [
    Point { across: 200, down: 0, label: :mark(1) },
    Point { across: 100, down: 100, label: :mark(2) },
    Point { across: 0, down: 0, label: :mark(3) },
  ]
}

test "a piece fits a sheet of its own size either way round, and no smaller one" {
  piece = Piece(id, "Arch", [arch()])
  expect piece.fits(Sheet { length: 200, width: 100 })
  expect piece.fits(Sheet { length: 100, width: 200 })
  expect not piece.fits(Sheet { length: 199.99, width: 199.99 })
  expect not piece.fits(Sheet { length: 5000, width: 99.99 })
}
