// The measurements that the fitter can change, one at a time.
import ./design { Design, Lie, Part, Taper }
import ./measure { Bearing, Degrees, Diameter, Length, Mm, PanelCount, Range, RoundTo }

// Each index is that of a section or an upright.
pub type Field =
  | length(Size)
  | barrel_diameter(Size)
  | front_diameter(Size)
  | rear_diameter(Size)
  | lie(Size)
  | section_seam(Size)
  | panels(Size)
  | position(Size)
  | upright_diameter(Size)
  | height(Size)
  | offset(Size)
  | upright_seam(Size)
  | overlap
  | tolerance
  | round_to
  | sheet_length
  | sheet_width

pub const job_fields: List<Field> = [:overlap, :tolerance, :round_to, :sheet_length, :sheet_width]

const tolerance_step: Mm = 0.05

pub fn part_fields(design: Design, part: Part) -> List<Field> {
  match part {
    :section(at) if design.sections[at].taper is none => {
      [:length(at), :barrel_diameter(at), :section_seam(at), :panels(at)]
    }
    :section(at) => [
      :length(at),
      :front_diameter(at),
      :rear_diameter(at),
      :lie(at),
      :section_seam(at),
      :panels(at),
    ]
    :upright(at) => [
      :position(at),
      :upright_diameter(at),
      :height(at),
      :offset(at),
      :upright_seam(at),
    ]
  }
}

pub table label(field: Field) -> Str {
  :length(_)                                  => "Length"
  :barrel_diameter(_) or :upright_diameter(_) => "Diameter"
  :front_diameter(_)                          => "Front diameter"
  :rear_diameter(_)                           => "Rear diameter"
  :lie(_)                                     => "Taper"
  :section_seam(_) or :upright_seam(_)        => "Seam"
  :panels(_)                                  => "Panels"
  :position(_)                                => "From front"
  :height(_)                                  => "Height"
  :offset(_)                                  => "To the right"
  :overlap                                    => "Overlap"
  :tolerance                                  => "Tolerance"
  :round_to                                   => "Round to"
  :sheet_length                               => "Sheet length"
  :sheet_width                                => "Sheet width"
}

pub type Value = mm(Mm) | bearing(Bearing) | lie(Lie) | count(PanelCount)

pub fn Field.read(self, design: Design) -> Value {
  match self {
    :length(at) => :mm(design.sections[at].length)
    :barrel_diameter(at) | :front_diameter(at) => :mm(design.ring_diameter(at))
    :rear_diameter(at) => :mm(design.ring_diameter(at + 1))
    :lie(at) => :lie(design.sections[at].taper?.lie else panic("only a cone has this field"))
    :section_seam(at) => :bearing(design.sections[at].seam)
    :panels(at) => :count(design.sections[at].panels)
    :position(at) => :mm(design.uprights[at].position)
    :upright_diameter(at) => :mm(design.uprights[at].diameter)
    :height(at) => :mm(design.uprights[at].height)
    :offset(at) => :mm(design.uprights[at].offset)
    :upright_seam(at) => :bearing(design.uprights[at].seam)
    :overlap => :mm(design.overlap)
    :tolerance => :mm(design.tolerance)
    :round_to => :mm(design.round_to)
    :sheet_length => :mm(design.sheet.length)
    :sheet_width => :mm(design.sheet.width)
  }
}

pub fn Field.show(self, design: Design) -> Text {
  match @read(design) {
    :mm(length) => "{measure.brief(length)} mm"
    :lie(lie) => lie.title
    :count(count) => "{count}"
    :bearing(bearing) => {
      sides = if self is :section_seam(_) {
        ["top", "right", "bottom", "left"]
      } else {
        ["front", "left", "rear", "right"]
      }

      nearest = (bearing + 45).to_int(:down) / 90 % 4
      "{sides[nearest]} {bearing.text().without_trailing_zeros()}°"
    }
  }
}

// Says what the field would accept.
pub data Refusal { message: Text }

fn in_range(number: Mm, range: Range) -> Mm {
  if range.low <= number <= range.high { return number }
  fail Refusal { message: "must be from {measure.brief(range.low)} to {measure.brief(range.high)}" }
}

fn as_length(number: Mm) -> Length { in_range(number, measure.lengths) }

fn as_diameter(number: Mm) -> Diameter { in_range(number, measure.diameters) }

fn as_count(number: Mm) -> PanelCount {
  if number.units % 100 == 0 and PanelCount.of(number.units / 100) is some(count) { return count }
  fail Refusal { message: "must be a whole number from 1 to {measure.max_panels}" }
}

fn as_round_to(number: Mm) -> RoundTo {
  RoundTo.of(number) else fail Refusal { message: "must be 0.01, 0.1, 0.5 or 1" }
}

// It stops at the ends of the list.
fn next_round_to(current: Mm, direction: Int) -> Mm {
  choices = measure.round_to_choices
  at = choices.find_where(choice => choice == current) else panic("every choice is listed")
  choices.get(at + direction) else current
}

// A seam can go round and round, so -90 is 270.
fn as_bearing(number: Mm) -> Bearing { Degrees.units(number.units.floor_mod(360_00)) }

pub fn Field.set(self, edit design: Design, number: Mm) {
  match self {
    :length(at) => design.sections[at].length = as_length(number)
    :barrel_diameter(at) | :front_diameter(at) => design.set_ring_diameter(at, as_diameter(number))
    :rear_diameter(at) => design.set_ring_diameter(at + 1, as_diameter(number))
    :lie(_) => fail Refusal { message: "is chosen with the left and right arrows" }
    :section_seam(at) => design.sections[at].seam = as_bearing(number)
    :panels(at) => design.sections[at].panels = as_count(number)
    :position(at) => design.uprights[at].position = in_range(number, measure.positions)
    :upright_diameter(at) => design.uprights[at].diameter = as_diameter(number)
    :height(at) => design.uprights[at].height = as_length(number)
    :offset(at) => design.uprights[at].offset = in_range(number, measure.offsets)
    :upright_seam(at) => design.uprights[at].seam = as_bearing(number)
    :overlap => design.overlap = in_range(number, measure.overlaps)
    :tolerance => design.tolerance = in_range(number, measure.tolerances)
    :round_to => design.round_to = as_round_to(number)
    :sheet_length => design.sheet.length = as_length(number)
    :sheet_width => design.sheet.width = as_length(number)
  }
}

// Adds `step` millimeters or degrees, or moves to the next count or choice in that direction.
pub fn Field.nudge(self, edit design: Design, step: Mm) {
  direction = step.units.sign()
  match @read(design) {
    :mm(length) if self is :tolerance => @set(edit design, length + tolerance_step * direction)
    :mm(length) if self is :round_to => @set(edit design, next_round_to(length, direction))
    :mm(length) => @set(edit design, length + step)
    :bearing(bearing) => @set(edit design, Mm.units(bearing.units) + step)
    :count(count) => @set(edit design, Mm.units((count + direction) * 100))
    :lie(lie) => {
      :lie(at) = self else panic("only this field reads as a lie")
      edit taper = design.sections[at].taper else panic("only a cone has this field")
      taper.lie = Lie.all[(Int(lie) + direction).floor_mod(Lie.all.size)]
    }
  }
}
