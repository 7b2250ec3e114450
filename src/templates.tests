// Reads the templates from the drawing's text, as the fitter sees them.
import vectors { Vec2, vec2 }
import ./jacket { Jacket }
import ./measure { Mm, to_float }
import ./svg

// A number on a template. `mark` is where its tick begins, and `anchor` is the middle of its
// baseline.
pub data Printed { number: Int, mark: Vec2<F64>, anchor: Vec2<F64>, middle: Vec2<F64>, size: F64 }

// What's between `before` and the next `after`.
pub fn between(text: Str, before: Str, after: Str) -> Text {
  (_, some(rest)) = text.cut_text(before) else panic("no {before} in {text}")
  rest.cut_text(after).0
}

pub fn pair(text: Str, separator: Str) -> (Mm, Mm) {
  [some(first), some(second)] =
    text.split_text(separator).map(number => Mm.read(number)) else panic("{text} isn't a pair")
  (first, second)
}

fn point(text: Str, separator: Str) -> Vec2<F64> {
  (across, down) = pair(text, separator)
  vec2(to_float(across), to_float(down))
}

// The text of each piece's template, which begins with its place on the page. The drawing's first
// group is the scale bar.
pub fn templates_in(drawing: Str) -> List<Str> {
  copy drawing.split_text("<g transform='translate(").list()[2..]
}

pub fn numbers_in(template: Str) -> List<Printed> {
  template.split_text("<path d='M").list()[1..].map(mark => {
    anchor = point(between(mark, "<text x='", "' font-size"), "' y='")
    size = between(mark, "font-size='", "'").to_float() else panic("a number has a size")
    Printed {
      number: between(mark, "fill='blue'>", "<").to_int() else panic("a tick has no number"),
      mark: point(mark.cut('L').0, " "),
      anchor,
      middle: anchor - vec2(0.0, 0.35 * size),
      size,
    }
  })
}

// The numbers on each piece's template.
pub fn read_numbers(jacket: Jacket) -> List<List<Printed>> {
  templates_in(svg.draw(jacket)).map(template => numbers_in(template))
}
