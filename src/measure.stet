// The numbers that the fitter types and reads. They're exact, and only the geometry uses floats.

// Millimeters, to a hundredth.
pub type Mm = Decimal(2)

pub data Range { low: Mm, high: Mm }

// These ranges run from a small model to well past the largest boiler. Within them, the rounding of
// floats stays far below the hundredth of a millimeter that the tables show.
pub const lengths = Range { low: 1, high: 50_000 }
pub const diameters = Range { low: 2, high: 10_000 }
pub const positions = Range { low: 0, high: 1_000_000 }
pub const offsets = Range { low: -5000, high: 5000 }
pub const overlaps = Range { low: 0, high: 500 }
pub const tolerances = Range { low: 0.05, high: 50 }

pub type Length = Mm where lengths.low <= it <= lengths.high
pub type Diameter = Mm where diameters.low <= it <= diameters.high
pub type Position = Mm where positions.low <= it <= positions.high
pub type Offset = Mm where offsets.low <= it <= offsets.high
pub type Overlap = Mm where overlaps.low <= it <= overlaps.high
pub type Tolerance = Mm where tolerances.low <= it <= tolerances.high

// What the tables are rounded to.
pub type RoundTo = Mm where it == 0.01 or it == 0.1 or it == 0.5 or it == 1

pub const round_to_choices: [RoundTo; 4] = [0.01, 0.1, 0.5, 1]

pub type Degrees = Decimal(2)

// How far round a section or an upright something is.
pub type Bearing = Degrees where 0 <= it < 360

pub const max_panels = 12

// How many panels go round a section.
pub type PanelCount = Int where 1 <= it <= max_panels

pub fn to_float(length: Mm) -> F64 { F64(length.units) / 100.0 }

pub fn to_mm(length: F64) -> Mm {
  Mm.from_float(length, :half_even) else panic("every length on a boiler is finite")
}

// Writes a number without the zeros after its point, as in 700 or 12.5.
pub fn brief(number: Mm) -> Text { number.text().without_trailing_zeros() }

// Reads a number that the fitter typed. An e in it is a slip, and not an exponent.
pub fn read(typed: Str) -> Mm? {
  if typed.lower_ascii().contains("e") { none } else { Mm.read(typed) }
}

expect read("-12.5") == -12.5 and read("1e3") is none and read("1E3") is none
expect to_mm(12.3456) == 12.35 and to_float(12.5) == 12.5
expect brief(700) == "700" and brief(12.5) == "12.5"
