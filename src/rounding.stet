// Rounds the figures of the tables to what the fitter's rule can read.
import ./measure { Mm, RoundTo }

pub spec fn is_multiple(figure: Mm, step: RoundTo) -> Bool { figure.units % step.units == 0 }

// Patterns are drawn to a hundredth, so at that step the tables give their points as they are.
pub fn rounds_tables(step: RoundTo) -> Bool {
  claim result == (step == 0.1 or step == 0.5 or step == 1)

  step != 0.01
}

// The least multiple that's no smaller.
pub fn up(figure: Mm, step: RoundTo) -> Mm {
  claim is_multiple(result, step) and figure <= result < figure + step

  Mm.units(figure.units.round_up(step.units))
}

// A half goes up.
pub fn nearest(figure: Mm, step: RoundTo) -> Mm {
  claim is_multiple(result, step) and -step < (result - figure) * 2 <= step

  up(figure - Mm.units((step.units - 1) / 2), step)
}

pub type Axis = across | down

// An Across or a Down, before it's rounded.
pub data Figure { axis: Axis, value: Mm }

// A flipped figure goes to the multiple on its other side, and not to the nearest. Between any two
// multiples there's at most one, which is kept under the higher of them.
pub type Flipped = Map<(Axis, Mm), Mm>

// A figure that's nearer to the other side than a flipped one goes with it, so that no two change
// places.
pub fn Figure.rounded(self, step: RoundTo, flipped: Flipped) -> Mm {
  claim is_multiple(result, step) and -step < result - @value < step
  claim if flipped.is_empty() { result == nearest(@value, step) }

  (near, above) = (nearest(@value, step), up(@value, step))
  other = flipped.get((@axis, above)) else return near
  if @value == above { return near }
  if near < other <= @value { return above }
  if @value <= other < near { above - step } else { near }
}

// Flips the figure, or flips it back.
pub fn Figure.toggled(self, step: RoundTo, take flipped: Flipped) -> Flipped {
  key = (@axis, up(@value, step))
  if @rounded(step, flipped) == nearest(@value, step) {
    flipped[key] = @value
  } else {
    _ = flipped.swap_remove(key)
  }

  flipped
}

pub proof fn keeps_order(axis: Axis, less: Mm, more: Mm, step: RoundTo, flipped: Flipped) {
  require less <= more
  claim Figure { axis, value: less }.rounded(step, flipped)
    <= Figure { axis, value: more }.rounded(step, flipped)
}

// The length of a step that goes this far across and down, to the nearest multiple.
pub fn distance(across: Mm, down: Mm, step: RoundTo) -> Mm {
  // The true length is within half a step of it, and a half goes up.
  spec squared = across.units * across.units + down.units * down.units
  claim is_multiple(result, step) and 4 * squared < (2 * result.units + step.units).pow(2)
  claim result == 0 or (result > 0 and (2 * result.units - step.units).pow(2) <= 4 * squared)

  twice = (4 * (across.units * across.units + down.units * down.units)).isqrt()
  units = (twice + step.units) / (2 * step.units) * step.units
  prove 2 * units - step.units <= twice < 2 * units + step.units
  Mm.units(units)
}

// Writes a multiple with as many decimals as its step has.
pub fn text(multiple: Mm, step: RoundTo) -> Text {
  zeros = if step == 1 { ".00" } else if step == 0.01 { "" } else { "0" }
  multiple.text().trim_suffix(zeros)
}
