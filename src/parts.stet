// Adding and removing the parts of a design. A new part is sized to suit what it's added to.
import ./design { Design, Part, Section, Taper, Upright, UprightKind }
import ./measure { Diameter, Mm, Position, Range }

pub type Kind = barrel | cone | dome | pipe

// How many places along the boiler are tried for a new upright.
const places_to_try = 40

// A suggestion, so it's rounded to a whole millimeter and brought within range.
fn percent_of(length: Mm, percent: Int, range: Range) -> Mm {
  Mm.units(length.units * percent / 10_000 * 100).clamp(range.low, range.high)
}

// A section goes behind the selected one, or at the rear if an upright is selected.
pub fn add(edit design: Design, kind: Kind, selected: Part) -> Part {
  section = if selected is :section(index) { index } else { design.sections.size - 1 }
  diameter = design.ring_diameter(section + 1)
  taper: Taper? = match kind {
    :dome => return add_upright(edit design, :dome, section)
    :pipe => return add_upright(edit design, :pipe, section)
    :barrel => none
    :cone => Taper { rear_diameter: percent_of(diameter, 115, measure.diameters) }
  }

  design.sections.insert(section + 1, Section { length: diameter, taper })
  :section(section + 1)
}

// It goes as near to the middle of the section as there's room. If there's none anywhere, it goes
// in the middle, and is flagged.
fn add_upright(edit design: Design, kind: UprightKind, section: Size) -> Part {
  boiler = design.ring_diameter(section)
  middle = design.sections[..section].sum(each_section => each_section.length)
    + design.sections[section].length.div(2, :down)
  wanted = Upright {
    kind,
    position: percent_of(middle, 100, measure.positions),
    diameter: percent_of(boiler, if kind is :dome { 50 } else { 15 }, measure.diameters),
    height: percent_of(boiler, if kind is :dome { 40 } else { 25 }, measure.lengths),
  }

  length = design.length()
  var places: List<Mm> = [wanted.position]
  for step in 1..places_to_try {
    places.push(percent_of(length, 100 * step / places_to_try, measure.positions))
  }

  free = places.map(position => Upright { ..wanted, position }).filter(upright => {
    upright.is_between_ends(length) and not design.uprights.any(other => other.clashes(upright))
  })

  design.uprights.push(
    free.min_by(upright => (upright.position - wanted.position).abs()) else wanted
  )
  :upright(design.uprights.size - 1)
}

pub data OnlySection {}

// Uprights keep their distance from the front of the boiler.
pub fn remove(edit design: Design, part: Part) {
  match part {
    :upright(index) => _ = design.uprights.remove(index)
    :section(index) => {
      if design.sections.size == 1 { fail OnlySection {} }
      if index == 0 { design.front_diameter = design.ring_diameter(1) }
      _ = design.sections.remove(index)
    }
  }
}
