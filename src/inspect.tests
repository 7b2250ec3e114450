// What the tests look for in a jacket and its pieces.
import ./jacket { Jacket }
import ./measure { Mm }
import ./pattern { Line }
import ./piece { Piece }

pub fn titled(piece: Piece, title: Str) -> Line {
  piece.lines.first_where(line => line.title == title) else panic("{piece.name} has no {title}")
}

pub fn has_blank(piece: Piece, across: Mm, down: Mm, within: Mm = 0.02) -> Bool {
  (piece.blank.across - across).abs() <= within and (piece.blank.down - down).abs() <= within
}

pub fn flags_of(jacket: Jacket) -> List<Text> { jacket.flags().map(flag => jacket.describe(flag)) }

pub fn faults_of(jacket: Jacket) -> List<Text> {
  jacket.faults.map(fault => jacket.describe(fault))
}
