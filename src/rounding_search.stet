// Chooses the few figures that the tables can't round to the nearest multiple, because an overlap
// would be too narrow or edges would miss the tolerance. This only proposes them, and the jacket
// then checks the result.
import ./design { Design }
import ./edges { Edge }
import ./joint { Joint }
import ./listing
import ./measure { Mm, Overlap, to_float }
import ./overlap
import ./pattern { Line }
import ./piece { Piece }
import ./rounding { Figure, Flipped, rounds_tables }

// What decides between choices that leave the same amount wrong. In a row of like sections, mending
// one ring spoils the next, so the search has to head for the true lengths to get anywhere.
type TieBreak = truest_lengths | fewest_flipped

// The overlap's shortfall, how far the joints are beyond the tolerance, and the tie-break.
type Score = (F64, Mm, Int)

const spans_to_try = 12
const perfect: Score = (0.0, 0, 0)

type Search {
  design: Design,
  joints: Map<Edge, Joint>,  // Each is under both its edges.
  flipped: List<Flipped>,    // For each piece.
  lengths: Map<Edge, F64>,   // As the tables give them now.
}

pub fn settle(take pieces: List<Piece>, joints: [Joint], design: Design) -> List<Piece> {
  proved require every piece in pieces { piece.round_to == design.round_to }
  claim every piece in result { piece.round_to == design.round_to }

  if not rounds_tables(design.round_to) { return pieces }
  flipped = figures_to_flip(pieces, joints, design)
  for at, edit piece in pieces { piece.flip(flipped[at]) }
  pieces
}

fn figures_to_flip(pieces: [Piece], joints: [Joint], design: Design) -> List<Flipped> {
  var search = Search {
    design,
    joints: Map(),
    flipped: pieces.map(_ => Flipped()),
    lengths: edges.listed_lengths(pieces),
  }

  for meeting in joints {
    for edge in meeting.sides() { search.joints[edge] = meeting }
  }

  for at, piece in pieces {
    search.choose(piece, at, widened(piece, design.made_overlap(), Map()))
  }

  // Every change lowers the whole jacket's score, so these end.
  while search.sweep(pieces, :fewest_flipped) {}
  while not search.all_agree() and search.sweep(pieces, :truest_lengths) {}
  while search.sweep(pieces, :fewest_flipped) {}
  search.flipped
}

fn Search.all_agree(self) -> Bool {
  @joints.all((_, meeting) => meeting.measured(@lengths).difference() <= @design.tolerance)
}

// Returns whether it changed anything.
fn Search.sweep(edit self, pieces: [Piece], tie_break: TieBreak) -> Bool {
  var has_changed = false
  for at, piece in pieces {
    (joints, others) = @surroundings(piece, at)
    var best = @score(piece, @flipped[at], joints, others, tie_break)
    if best == perfect { continue }
    for figure in @figures_to_try(piece, at) {
      trial = widened(piece, @design.made_overlap(), figure.toggled(piece.round_to, @flipped[at]))
      score = @score(piece, trial, joints, others, tie_break)
      if score >= best { continue }
      @choose(piece, at, trial)
      (best, has_changed) = (score, true)
    }
  }

  has_changed
}

// Those that are flipped already, and the piece's corners, which its edges' lengths mostly depend
// on. A hole may have no corners, so it offers a figure of its own.
fn Search.figures_to_try(self, piece: Piece, at: Size) -> Set<Figure> {
  var figures = Set.of(@flipped[at].map(((axis, _), value) => Figure { axis, value }))
  for line in piece.lines {
    match line.role {
      :seam_edge | :far_seam_edge | :guide =>
        figures.extend(line.points.flat_map(point => listing.figures_of(point)))
      :hole(upright) => if @best_for_hole(line, upright, @flipped[at]) is some(figure) {
        figures.add(figure)
      }
      else => {}
    }
  }

  figures
}

// Of some figures from all along the line, the one that would bring the hole nearest to the length
// of its foot. There's none if they agree already.
fn Search.best_for_hole(self, line: Line, upright: Size, flipped: Flipped) -> Figure? {
  step = @design.round_to
  meeting = @joints[:hole(upright)].measured(@lengths)
  if meeting.difference() <= @design.tolerance { return none }
  (foot, hole) = meeting.lengths
  wanted = listing.round_line(line, step, flipped).marked_length() + to_float(foot - hole)
  points = line.measured_points()
  List
    .filled_by(spans_to_try + 1, at => points[at * (points.size - 1) / spans_to_try])
    .flat_map(point => listing.figures_of(point))
    .min_by(figure => {
      trial = figure.toggled(step, copy flipped)
      (listing.round_line(line, step, trial).marked_length() - wanted).abs()
    })
}

fn Search.choose(edit self, piece: Piece, at: Size, take flipped: Flipped) {
  for edge, length in edges.lengths_with(piece, @flipped[at]) { @lengths[edge] -= length }
  for edge, length in edges.lengths_with(piece, flipped) { @lengths[edge] += length }
  @flipped[at] = flipped
}

// The piece's joints, and how much of each of their edges is on other pieces.
fn Search.surroundings(self, piece: Piece, at: Size) -> (List<Joint>, Map<Edge, F64>) {
  own = edges.lengths_with(piece, @flipped[at])
  var joints = List<Joint>(), others = Map<Edge, F64>()
  for edge, _ in own {
    meeting = @joints.get(edge) else continue  // An upright's top meets nothing.
    joints.push_unique(meeting)
    for side in meeting.sides() { others[side] = @lengths[side] - (own.get(side) else 0.0) }
  }

  (joints, others)
}

fn Search.score(
  self,
  piece: Piece,
  flipped: Flipped,
  joints: [Joint],
  others: Map<Edge, F64>,
  tie_break: TieBreak,
) -> Score {
  var lengths = copy others, excess: Mm = 0, drift = 0
  for edge, length in edges.lengths_with(piece, flipped) {
    lengths.get_or_insert(edge, 0.0) += length
  }

  for meeting in joints {
    listed = meeting.measured(lengths)
    excess += max(listed.difference() - @design.tolerance, 0)
    drift += (listed.lengths.0 - meeting.lengths.0).units.pow(2)
      + (listed.lengths.1 - meeting.lengths.1).units.pow(2)
  }

  tie = match tie_break {
    :truest_lengths => drift
    :fewest_flipped => flipped.size
  }

  (overlap.shortfall(piece, @design.made_overlap(), flipped), excess, tie)
}

// Flips one figure at a time, for as long as that helps the overlap. Its far edge is tried first,
// since that meets nothing.
fn widened(piece: Piece, width: Overlap, take flipped: Flipped) -> Flipped {
  corners = overlap.corners(piece) else return flipped
  loop {
    shortfall = overlap.shortfall(piece, width, flipped)
    if shortfall == 0.0 { return flipped }
    trials = corners
      .flat_map(corner => listing.figures_of(corner))
      .map(figure => figure.toggled(piece.round_to, flipped))
    flipped = trials.first_where(trial => overlap.shortfall(piece, width, trial) < shortfall)
      else return flipped
  }
}
