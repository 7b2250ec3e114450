// One piece of metal: its lines, and the blank that holds them.
import ./design { PieceId, Sheet }
import ./measure { Mm, RoundTo }
import ./pattern { Line, Point }
import ./rounding { Flipped, is_multiple }

// The rectangle that a piece is cut from.
pub data Blank { across: Mm, down: Mm }

pub spec fn lies_within(lines: [Line], across: Mm, down: Mm) -> Bool {
  every line in lines {
    every point in line.points { 0 <= point.across <= across and 0 <= point.down <= down }
  }
}

pub type Piece {
  pub readonly id: PieceId,
  pub readonly name: Text,
  pub readonly lines: List<Line>,
  pub readonly blank: Blank,
  pub readonly round_to: RoundTo,
  pub readonly flipped: Flipped = Map(),  // What its tables don't round to the nearest multiple.
}
  claim lies_within(@lines, @blank.across, @blank.down)
  claim @blank.across >= 0 and @blank.down >= 0
  claim is_multiple(@blank.across, @round_to) and is_multiple(@blank.down, @round_to)

// Moves the lines into the smallest blank that holds them, and whose sides are multiples of
// `round_to`. It doesn't rotate them.
pub fn Piece.new(id: PieceId, name: Str, lines: [Line], round_to: RoundTo = 0.01) -> Piece {
  points = lines.flat_map(line => line.points)
  left = points.map(point => point.across).min() else panic("a piece has an outline")
  top = points.map(point => point.down).min() else panic("a piece has an outline")
  moved = lines.map(line => measured_from(line, left, top))
  Piece { id, name, blank: blank_for(moved, round_to), lines: moved, round_to }
}

fn measured_from(line: Line, left: Mm, top: Mm) -> Line {
  points =
    line.points.map(point => Point { ..point, across: point.across - left, down: point.down - top })
  Line { ..line, points }
}

fn blank_for(lines: [Line], round_to: RoundTo) -> Blank {
  claim is_multiple(result.across, round_to) and is_multiple(result.down, round_to)
  claim every line in lines {
    every point in line.points { point.across <= result.across and point.down <= result.down }
  }

  points = lines.flat_map(line => line.points)
  right = points.map(point => point.across).max() else panic("a piece has an outline")
  bottom = points.map(point => point.down).max() else panic("a piece has an outline")
  Blank { across: rounding.up(right, round_to), down: rounding.up(bottom, round_to) }
}

pub fn Piece.flip(edit self, take figures: Flipped) { @flipped = figures }

// Writes one of the piece's rounded figures.
pub fn Piece.text(self, figure: Mm) -> Text { rounding.text(figure, @round_to) }

pub fn Piece.blank_size(self) -> Text { "{@text(@blank.across)} x {@text(@blank.down)}" }

// A blank may lie along the sheet or across it.
pub fn Piece.fits(self, sheet: Sheet) -> Bool {
  // If it's said to fit, no part of any line runs off the metal.
  claim if result {
    lies_within(@lines, sheet.length, sheet.width) or lies_within(@lines, sheet.width, sheet.length)
  }

  claim if @blank.across <= sheet.length and @blank.down <= sheet.width { result }
  claim if @blank.across <= sheet.width and @blank.down <= sheet.length { result }

  max(@blank.across, @blank.down) <= max(sheet.length, sheet.width)
    and min(@blank.across, @blank.down) <= min(sheet.length, sheet.width)
}
