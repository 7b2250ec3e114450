// Reads the numbers on the templates from the drawing's text, as the fitter sees them.
import vectors { Vec2, vec2 }
import ./design { Design }
import ./jacket { Jacket }
import ./measure { Bearing, Position, to_float }
import ./pattern { Piece }
import ./svg

// In the widest of the usual sans-serif fonts, as a share of the font's size.
const digit_width = 0.64

data Printed { number: Int, mark: Vec2<F64>, middle: Vec2<F64>, size: F64 }

fn Printed.half(self) -> Vec2<F64> {
  vec2(F64("{@number}".size) * digit_width, 1.0) * (@size / 2.0)
}

fn Printed.corners(self) -> List<Vec2<F64>> {
  [vec2(-1.0, -1.0), vec2(1.0, -1.0), vec2(1.0, 1.0), vec2(-1.0, 1.0)].map(
    side => @middle + @half().times(side)
  )
}

fn figure(text: Str, before: Str, after: Str) -> F64 {
  (_, some(rest)) = text.cut_text(before) else panic("no {before} in {text}")
  rest.cut_text(after).0.to_float() else panic("no number after {before} in {text}")
}

// The numbers on each template.
fn read_numbers(jacket: Jacket) -> List<List<Printed>> {
  svg.draw(jacket).split_text("<g transform=").list()[2..].map(group => {
    group.split_text("<path d=").list()[1..].map(mark => {
      size = figure(mark, "font-size='", "'")
      Printed {
        number: figure(mark, "fill='blue'>", "<").to_int() else panic("a number is whole"),
        mark: vec2(figure(mark, "'M", " "), figure(mark, " ", "L")),
        middle: vec2(figure(mark, " x='", "'"), figure(mark, " y='", "'") - 0.35 * size),
        size,
      }
    })
  })
}

fn Printed.is_on_blank(self, piece: Piece) -> Bool {
  (across, down) = (to_float(piece.blank.across), to_float(piece.blank.down))
  @corners().all(corner => 0.0 <= corner.x <= across and 0.0 <= corner.y <= down)
}

fn Printed.covers(self, other: Printed) -> Bool {
  (apart, least) = ((@middle - other.middle).abs(), @half() + other.half())
  apart.x < least.x and apart.y < least.y
}

fn Printed.is_by_own_mark(self, all: [Printed]) -> Bool {
  own = (@middle - @mark).length()
  all.all(other => other.number == @number or (@middle - other.mark).length() > own)
}

// Each number that misleads, and how.
fn complaints(design: Design) -> List<Text> {
  jacket = Jacket(design)
  var found = List<Text>()
  for index, all in read_numbers(jacket) {
    piece = jacket.pieces[index]
    for at, printed in all {
      name = "{piece.name}'s {printed.number}"
      if not printed.is_on_blank(piece) { found.push("{name} is off its blank") }
      if not printed.is_by_own_mark(all) { found.push("{name} is by another mark") }
      for other in all[..at] {
        if printed.covers(other) { found.push("{name} is on top of {other.number}") }
      }
    }
  }

  found
}

fn sample_with(position: Position, seam: Bearing = 180) -> Design {
  var design = Design.sample()
  (design.uprights[0].position, design.sections[0].seam) = (position, seam)
  design
}

test "where the dome bites into a ring, no numbers change places or are printed over each other" {
  expect complaints(sample_with(each(840, 1070))).is_empty()
}

test "where it bites into a ring or a seam, no number is off the blank" {
  cases: [(Design, List<Int>); 2] = [
    (sample_with(850), [65, 66, 106, 107]),
    (sample_with(550, 20), [70, 71, 83]),
  ]
  (design, wanted) = cases[each(0, 1)]
  jacket = Jacket(design)
  printed = read_numbers(jacket)[0]
  expect wanted.all(number => printed.any(other => other.number == number))
  expect printed.filter(one => not one.is_on_blank(jacket.pieces[0])).map(one => one.number) == []
}
