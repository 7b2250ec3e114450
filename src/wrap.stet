// How a sheet wraps round: it starts at its seam, goes a whole turn, and then laps over its own
// start. So one place on the boiler can be under the sheet twice.
//
// Angles here are whole millionths of a degree, so that being on a seam is never in doubt.
import ./measure { Bearing }

pub const full_turn = 360_000_000

pub type Angle = Int where 0 <= it < full_turn

// How far round a sheet something is, from the edge where the sheet starts.
pub type Place = Int where 0 <= it < 2 * full_turn

pub fn from_bearing(bearing: Bearing) -> Angle { bearing.units * 10_000 }

pub fn to_radians(angle: Int) -> F64 { (F64(angle) / 1e6).to_radians() }

pub fn from_radians(radians: F64) -> Int {
  (radians.to_degrees() * 1e6).round().to_int() else panic("every angle on a boiler is finite")
}

pub data Wrap { seam: Angle, lap: Angle }

// Where the sheet's far edge is.
pub fn Wrap.end(self) -> Place { full_turn + @lap }

// Whether there's metal at `place`, and it lies at `angle` once the sheet is rolled.
pub spec fn Wrap.covers(self, place: Int, angle: Int) -> Bool {
  0 <= place < full_turn + @lap and (@seam + place) % full_turn == angle
}

// The place in the sheet's first turn that lies at `angle`.
pub fn Wrap.place_of(self, angle: Angle) -> Angle {
  claim @covers(result, angle)

  if angle >= @seam { angle - @seam } else { angle - @seam + full_turn }
}

// The places to cut, so as to open the boiler at `angle`.
pub fn Wrap.layers_at(self, angle: Angle) -> List<Place> {
  // No metal is left over the opening, and none is cut anywhere else.
  claim every place: Place { result.has(place) == @covers(place, angle) }

  place = @place_of(angle)
  if place < @lap { [place, place + full_turn] } else { [place] }
}

// A hole that reaches either side of the seam is cut that far in from each edge of the pattern.
pub proof fn straddles_both_edges(wrap: Wrap, before: Angle, after: Angle) {
  require before > 0
  claim wrap.layers_at((wrap.seam + after) % full_turn).has(after)
  claim wrap.layers_at((wrap.seam + full_turn - before) % full_turn).has(full_turn - before)
}

test "the overlap covers the start of the sheet again" {
  wrap = Wrap { seam: from_bearing(359), lap: from_bearing(5) }
  expect wrap.layers_at(from_bearing(359)) == [0, full_turn]
  expect wrap.layers_at(from_bearing(2)) == [3_000_000, 363_000_000]
  expect wrap.layers_at(from_bearing(4)) == [5_000_000]
  expect wrap.layers_at(from_bearing(358)) == [359_000_000]
}
