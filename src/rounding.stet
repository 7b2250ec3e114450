// Rounds the figures of the tables to what the fitter's rule can read.
import ./measure { Mm, RoundTo }

pub spec fn is_multiple(figure: Mm, step: RoundTo) -> Bool { figure.units % step.units == 0 }

// The least multiple that's no smaller.
pub fn up(figure: Mm, step: RoundTo) -> Mm {
  claim is_multiple(result, step) and figure <= result < figure + step

  Mm.units(figure.units.round_up(step.units))
}

// A half goes up.
pub fn nearest(figure: Mm, step: RoundTo) -> Mm {
  claim is_multiple(result, step) and -step < (result - figure) * 2 <= step

  up(figure - Mm.units((step.units - 1) / 2), step)
}

pub type Axis = across | down

// An Across or a Down, before it's rounded.
pub data Figure { axis: Axis, value: Mm }

// Its nearest multiple, unless it's one of those that are `turned` to the multiple on their other
// side. A figure that's nearer to that side turns too, so that no two change places.
pub fn Figure.rounded(self, step: RoundTo, turned: [Figure]) -> Mm {
  claim is_multiple(result, step) and -step < result - @value < step
  claim if turned.is_empty() { result == nearest(@value, step) }

  near = nearest(@value, step)
  is_turned = turned.any(other => {
    other.axis == @axis and (near < other.value <= @value or @value <= other.value < near)
  })

  if not is_turned { near } else if @value > near { near + step } else { near - step }
}

// The length of a step that goes this far across and down, to the nearest multiple.
pub fn distance(across: Mm, down: Mm, step: RoundTo) -> Mm {
  // The true length is within half a step of it, and a half goes up.
  spec squared = across.units * across.units + down.units * down.units
  claim is_multiple(result, step) and 4 * squared < (2 * result.units + step.units).pow(2)
  claim result == 0 or (result > 0 and (2 * result.units - step.units).pow(2) <= 4 * squared)

  twice = (4 * (across.units * across.units + down.units * down.units)).isqrt()
  step * ((twice + step.units) / (2 * step.units))
}

// Writes a multiple with as many decimals as its step has.
pub fn text(multiple: Mm, step: RoundTo) -> Text {
  zeros = if step == 1 { ".00" } else if step == 0.01 { "" } else { "0" }
  multiple.text().trim_suffix(zeros)
}
