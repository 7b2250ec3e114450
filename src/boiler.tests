// Boilers for the tests, and their shape in the round, which shares no geometry with the program.
import random
import vectors { Vec3, vec3 }
import ./design { Design, Lie, Section, Sheet, Taper, Upright }
import ./measure { Bearing, Degrees, Diameter, Length, Mm, PanelCount, Position, to_float }

// The boiler's radius, and the height of its axis, at `x`.
pub fn circle_at(design: Design, x: F64) -> (F64, F64) {
  var radius = to_float(design.front_diameter) / 2.0, axis = 0.0, left = x
  for section in design.sections {
    if section.taper is some(taper) and left > 0.0 {
      gain =
        (to_float(taper.rear_diameter) / 2.0 - radius) * min(left / to_float(section.length), 1.0)
      radius += gain
      if taper.lie is :flat_bottom { axis += gain }
      if taper.lie is :flat_top { axis -= gain }
    }

    left -= to_float(section.length)
  }

  (radius, axis)
}

pub fn on_boiler(design: Design, x: F64, angle: F64) -> Vec3<F64> {
  (radius, axis) = circle_at(design, x)
  vec3(x, radius * angle.sin(), axis + radius * angle.cos())
}

pub fn radians(bearing: Bearing) -> F64 { (F64(bearing.units) / 100.0).to_radians() }

pub fn mm(whole: Int) -> Mm { Mm.units(whole * 100) }

pub fn barrel(diameter: Diameter = 640, length: Length = 1000, panels: PanelCount = 1) -> Design {
  Design { front_diameter: diameter, sections: [Section { length, panels }] }
}

pub fn cone(
  front: Diameter,
  rear: Diameter,
  length: Length,
  lie: Lie = :centered,
  seam: Bearing = 180,
) -> Design {
  taper = Taper { rear_diameter: rear, lie }
  Design { front_diameter: front, sections: [Section { length, seam, taper }] }
}

// Only the first of its two panels is too large for the sheet.
pub fn wide_cone() -> Design {
  Design {
    ..cone(1400, 1700, 1100, :flat_bottom, 270).with_panels(0, 2),
    sheet: Sheet { length: 2800 },
  }
}

// The sample, with its dome and its barrel's seam moved.
pub fn sample_with(position: Position = 550, seam: Bearing = 180) -> Design {
  var design = Design.sample()
  (design.uprights[0].position, design.sections[0].seam) = (position, seam)
  design
}

// Three barrels, with a dome on the middle of the second.
pub fn banded(band: Length, dome: Diameter) -> Design {
  position = 500 + band.div(2, :down)
  Design {
    front_diameter: 640,
    sections: [Section { length: 500 }, Section { length: band }, Section { length: 500 }],
    uprights: [Upright { kind: :dome, position, diameter: dome, height: 250 }],
  }
}

// What such a boiler is flagged with, if its dome is at least as wide as its band is long.
pub const cut_flag = "Barrel 2 is cut through by Dome 1"

// A small, hilly boiler with short pipes all over it, so that faults and broken holes are common.
pub fn hilly(seed: u64) -> Design {
  var rng = random.new(seed)
  sections = List.filled_by(4, _ => Section {
    length: mm(60 + rng.below(200)),
    seam: Degrees.units(rng.below(360_00)),
    taper: if rng.below(4) == 0 {
      none
    } else {
      Taper { rear_diameter: mm(200 + rng.below(200)), lie: Lie.all[rng.below(3)] }
    },
  })

  uprights = List.filled_by(8, _ => Upright {
    kind: :pipe,
    position: mm(rng.below(650)),
    diameter: mm(2 + rng.below(160)),
    height: mm(1 + rng.below(50)),
    offset: mm(rng.below(240) - 120),
    seam: Degrees.units(rng.below(360_00)),
  })

  Design { front_diameter: 300, sections, uprights }
}

// The same boiler, with from 1 to 12 panels in each section.
pub fn hilly_in_panels(seed: u64) -> Design {
  var rng = random.new(~seed), design = hilly(seed)
  for edit section in design.sections { section.panels = 1 + rng.below(12) }
  design
}
