// The numbers that the fitter types and reads. They're exact, and only the geometry uses floats.

// Millimeters, to a hundredth.
pub type Mm = Decimal(2)

// These ranges run from a small model to well past the largest boiler. Within them, the rounding of
// floats stays far below the hundredth of a millimeter that the tables show.
pub type Length = Mm where 1 <= it <= 50_000
pub type Diameter = Mm where 2 <= it <= 10_000
pub type Position = Mm where 0 <= it <= 1_000_000
pub type Offset = Mm where -5000 <= it <= 5000
pub type Overlap = Mm where 0 <= it <= 500
pub type Tolerance = Mm where 0.05 <= it <= 50

pub type Degrees = Decimal(2)

// How far round a section or an upright something is.
pub type Bearing = Degrees where 0 <= it < 360

pub fn to_float(length: Mm) -> F64 { F64(length.units) / 100.0 }

pub fn to_mm(length: F64) -> Mm {
  Mm.from_float(length, :half_even) else panic("every length on a boiler is finite")
}

// Writes a number without the zeros after its point, as in 700 or 12.5.
pub fn brief(number: Mm) -> Text { number.text().without_trailing_zeros() }

expect to_mm(12.3456) == 12.35 and to_float(12.5) == 12.5
expect brief(700) == "700" and brief(12.5) == "12.5"
