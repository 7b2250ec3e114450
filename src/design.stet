// What the fitter draws: a row of sections from front to rear, and the uprights that stand on them.
part proofs/design

import json { Json }
import ./measure {
  Bearing, Diameter, Length, Mm, Offset, Overlap, PanelCount, Position, RoundTo, Tolerance,
}
import ./rounding

// How a cone lies in side view. Its axis climbs by `rise` for each unit that its radius grows.
pub table Lie | title: Str    | rise: F64 {
  centered    | "centered"    | 0.0
  flat_bottom | "flat bottom" | 1.0
  flat_top    | "flat top"    | -1.0
}

pub data Taper { rear_diameter: Diameter, lie: Lie = :centered }

// A section begins at the diameter where the last one ended, so there can't be a gap between them.
// It's a cone if it has a taper, and otherwise a barrel.
pub data Section {
  length: Length,
  seam: Bearing = 180,  // From the top, clockwise as seen from the rear.
  panels: PanelCount = 1,
  taper: Taper? = none,
}

pub table UprightKind | title: Str {
  dome                | "Dome"
  pipe                | "Pipe"
}

pub data Upright {
  kind: UprightKind,
  position: Position,  // From the front of the boiler to its center.
  diameter: Diameter,
  height: Length,       // Above the boiler's top line at `position`.
  offset: Offset = 0,   // To the right of the center line, as seen from the rear.
  seam: Bearing = 180,  // From the front, counterclockwise as seen from above.
}

pub fn Upright.is_between_ends(self, boiler_length: Mm) -> Bool {
  claim result
    == (@position * 2 - @diameter >= 0 and @position * 2 + @diameter <= boiler_length * 2)

  min(@position, boiler_length - @position) * 2 >= @diameter
}

// Whether a spot is inside the upright, as seen from above. It's in hundredths of a millimeter.
pub spec fn Upright.encloses(self, along: Int, across: Int) -> Bool {
  (x, y) = (along - @position.units, across - @offset.units)
  4 * (x * x + y * y) < @diameter.units * @diameter.units
}

// Whether the two would take up some of the same space. They may touch.
pub fn Upright.clashes(self, other: Upright) -> Bool {
  // If they're said to clash, their centers are nearer than the sum of their radii.
  claim if result {
    (x, y) = ((@position - other.position).units, (@offset - other.offset).units)
    4 * (x * x + y * y) < (@diameter.units + other.diameter.units).pow(2)
  }

  claim if not result {
    every along: Int, across: Int {
      not (@encloses(along, across) and other.encloses(along, across))
    }
  } by {
    prove every along: Int, across: Int {
      if @encloses(along, across) and other.encloses(along, across) { result }
    } by {
      triangle_inequality(
        2 * (@position.units - along),
        2 * (@offset.units - across),
        @diameter.units,
        2 * (along - other.position.units),
        2 * (across - other.offset.units),
        other.diameter.units,
      )
    }
  }

  along = (@position - other.position).units
  across = (@offset - other.offset).units
  diameters = (@diameter + other.diameter).units
  4 * (along * along + across * across) < diameters * diameters
}

pub data Sheet { length: Length = 2500, width: Length = 1250 }

pub type Sections = List<Section> where it.size >= 1, "needs at least one section"

pub data Design {
  front_diameter: Diameter,
  sections: Sections,
  uprights: List<Upright> = [],
  overlap: Overlap = 25,  // As it was typed. The patterns have `made_overlap`.
  tolerance: Tolerance = 1,
  round_to: RoundTo = 0.01,
  sheet: Sheet = Sheet {},
}

pub Design is Json { is_saved = true }

// A section or an upright, by its index in the design.
pub type Part = section(Size) | upright(Size)

// One piece of metal: a part, and which of its panels it is. An upright has only panel 0.
pub data PieceId { part: Part, panel: Size = 0 }

// A traction engine's boiler, for a new design to start from.
pub fn Design.sample() -> Design {
  Design {
    front_diameter: 640,
    sections: [
      Section { length: 1000 },
      Section { length: 700, taper: Taper { rear_diameter: 760, lie: :flat_bottom } },
    ],
    uprights: [Upright { kind: :dome, position: 550, diameter: 340, height: 260 }],
  }
}

// The tables can only give a width that's a multiple of Round to, and a little more does no harm.
pub fn Design.made_overlap(self) -> Overlap {
  claim rounding.is_multiple(result, @round_to) and @overlap <= result < @overlap + @round_to

  rounding.up(@overlap, @round_to)
}

pub fn Design.parts(self) -> List<Part> {
  var parts = List<Part>()
  for index in 0..@sections.size { parts.push(:section(index)) }
  for index in 0..@uprights.size { parts.push(:upright(index)) }
  parts
}

pub fn Design.name_of(self, part: Part) -> Text {
  match part {
    :section(index) if @sections[index].taper is none => "Barrel {index + 1}"
    :section(index) => "Cone {index + 1}"
    :upright(index) => "{@uprights[index].kind.title} {index + 1}"
  }
}

pub fn Design.panel_count(self, part: Part) -> PanelCount {
  if part is :section(index) { @sections[index].panels } else { 1 }
}

pub fn Design.with_panels(take self, section: Size, count: PanelCount) -> Design {
  @sections[section].panels = count
  self
}

pub fn Design.pieces(self) -> List<PieceId> {
  @parts().flat_map(part => List.filled_by(@panel_count(part), panel => PieceId { part, panel }))
}

// A panel has a letter, unless it's the only one.
pub fn Design.piece_name(self, piece: PieceId) -> Text {
  name = @name_of(piece.part)
  if @panel_count(piece.part) == 1 { name } else { "{name}{Char(u8('a' + piece.panel))}" }
}

pub fn Design.length(self) -> Mm { @sections.sum(section => section.length) }

// Whether the upright reaches both the front and the rear of the section. Touching counts.
pub spec fn Design.is_cut_through(self, section: Int, upright: Int) -> Bool {
  hole = @uprights.get(upright) else return false
  length = @sections.get(section)?.length else return false
  front = @sections[..section].sum(earlier => earlier.length)
  hole.position * 2 - hole.diameter <= front * 2
    and hole.position * 2 + hole.diameter >= (front + length) * 2
}

pub spec fn Design.is_uncut(self) -> Bool {
  every cut: CutSection { not @is_cut_through(cut.section, cut.upright) }
}

// A section, and an upright whose hole cuts right through it.
pub data CutSection { section: Size, upright: Size }

pub fn Design.cut_sections(self) -> List<CutSection> {
  claim every cut: CutSection { result.has(cut) == @is_cut_through(cut.section, cut.upright) }

  var cuts = List<CutSection>(), front: Mm = 0
  for section in 0..@sections.size {
    rear = front + @sections[section].length
    for upright, hole in @uprights {
      if max(hole.position - front, rear - hole.position) * 2 <= hole.diameter {
        cuts.push(CutSection { section, upright })
      }
    }

    front = rear
  }

  cuts
}

// A ring is where a section begins or ends. Ring 0 is the front of the boiler.
pub fn Design.ring_diameter(self, ring: Size) -> Diameter {
  for section in reverse @sections[..ring] {
    if section.taper is some(taper) { return taper.rear_diameter }
  }

  @front_diameter
}

// The barrels on either side of the ring stay barrels, so they change with it.
pub fn Design.set_ring_diameter(edit self, ring: Size, diameter: Diameter) {
  for index in reverse 0..ring {
    if edit @sections[index].taper is some(taper) {
      taper.rear_diameter = diameter
      return
    }
  }

  @front_diameter = diameter
}

test "a barrel keeps the diameter in front of it, and a cone changes it" {
  var design = Design.sample()
  design.sections.push(Section { length: 300 })
  expect [0, 1, 2, 3].map(ring => design.ring_diameter(ring)) == [640, 640, 760, 760]
  expect design.parts().map(part => design.name_of(part))
    == ["Barrel 1", "Cone 2", "Barrel 3", "Dome 1"]
}
