// The edges that meet at joints, and their lengths on the finished pieces.
import ./design { Part, PieceId }
import ./listing
import ./pattern { Line, Role }
import ./piece { Piece }
import ./rounding { Flipped }

// One side of a joint. A hole, or a side of a ring, may be made of several lines on several pieces.
pub type Edge = upper(Part) | lower(Part) | seam_start(PieceId) | seam_end(PieceId) | hole(Size)

// The edge that a line of this piece belongs to. What's in the overlap meets nothing.
fn edge_of(role: Role, piece: PieceId) -> Edge? {
  match role {
    :upper_edge => :upper(piece.part)
    :lower_edge => :lower(piece.part)
    :seam_edge => :seam_start(piece)
    :far_seam_edge | :guide => :seam_end(piece)
    :hole(upright) => :hole(upright)
    :overlap(_) | :overlap_hole(_) => none
  }
}

pub fn Edge.is_on(self, piece: Piece) -> Bool {
  piece.lines.any(line => edge_of(line.role, piece.id) == self)
}

// The length of every edge that's on these pieces, from mark to mark.
pub fn drawn_lengths(pieces: [Piece]) -> Map<Edge, F64> {
  var lengths = Map<Edge, F64>()
  for piece in pieces { add_lengths(edit lengths, piece.id, piece.lines) }
  lengths
}

// The same, as the edges are marked out from the tables.
pub fn listed_lengths(pieces: [Piece]) -> Map<Edge, F64> {
  var lengths = Map<Edge, F64>()
  for piece in pieces { add_lengths(edit lengths, piece.id, listing.lines_of(piece)) }
  lengths
}

// This piece's share of each edge, if these figures were flipped.
pub fn lengths_with(piece: Piece, flipped: Flipped) -> Map<Edge, F64> {
  var lengths = Map<Edge, F64>()
  add_lengths(
    edit lengths,
    piece.id,
    piece.lines.map(line => listing.round_line(line, piece.round_to, flipped)),
  )
  lengths
}

fn add_lengths(edit lengths: Map<Edge, F64>, piece: PieceId, lines: [Line]) {
  for line in lines {
    edge = edge_of(line.role, piece) else continue
    lengths.get_or_insert(edge, 0.0) += line.marked_length()
  }
}
