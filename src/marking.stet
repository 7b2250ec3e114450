// Chooses the few figures that the tables can't round to the nearest multiple, because an overlap
// would be too narrow. This only proposes them, and the jacket then checks the result.
import ./design { Design }
import ./measure { Overlap }
import ./pattern { Piece }
import ./rounding { Figure }

pub fn settle(take pieces: List<Piece>, design: Design) -> List<Piece> {
  if design.round_to == 0.01 { return pieces }
  pieces.map(piece => piece.with_turned(widened(piece, design.overlap, [])))
}

// Turns the figure, or turns it back.
fn toggled(turned: [Figure], figure: Figure) -> List<Figure> {
  if turned.has(figure) { turned.filter(other => other != figure) } else { turned + [figure] }
}

// Turns one figure at a time, for as long as that helps the overlap. Its far edge comes first in a
// tie, since that meets nothing.
fn widened(piece: Piece, width: Overlap, take turned: List<Figure>) -> List<Figure> {
  corners = piece.overlap_corners() else return turned
  while piece.shortfall(width, turned) > 0.0 {
    trials = corners.flat_map(corner => corner.figures()).map(figure => toggled(turned, figure))
    best = trials.min_by(trial => piece.shortfall(width, trial)) else panic("it has corners")
    if piece.shortfall(width, best) >= piece.shortfall(width, turned) { break }
    turned = best
  }

  turned
}
