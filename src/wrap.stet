// How a panel wraps round: it starts at its seam, spans its share of a turn, and then laps over the
// start of the next. A lone panel laps over itself, so it can cover one place on the boiler twice.
//
// Angles here are whole millionths of a degree, so that being on a seam is never in doubt.
import ./measure { Bearing, PanelCount }

pub const full_turn = 360_000_000

pub type Angle = Int where 0 <= it < full_turn

// How far round a panel something is, from the edge where the panel starts.
pub type Place = Int where 0 <= it < 2 * full_turn

pub fn from_bearing(bearing: Bearing) -> Angle { bearing.units * 10_000 }

pub fn to_radians(angle: Int) -> F64 { (F64(angle) / 1e6).to_radians() }

pub fn from_radians(radians: F64) -> Int {
  (radians.to_degrees() * 1e6).round().to_int() else panic("every angle on a boiler is finite")
}

pub type Span = Int where 0 < it <= full_turn

pub data Wrap { seam: Angle, span: Span = full_turn, lap: Angle = 0 }

// Shares out a turn among `count` panels, from `seam`. They have no overlaps yet.
pub fn divide(seam: Angle, count: PanelCount) -> List<Wrap> {
  claim result.size == count and result[0].seam == seam
  claim every index, share in result {
    share.seam_line() == result[(index + 1) % count].seam
      and full_turn / count <= share.span <= full_turn / count + 1
  }

  // They leave no gap, and no two cover the same place.
  claim every angle: Angle {
    any share in result { share.spans(angle) }
  }

  claim every angle: Angle, one: Size, other: Size {
    if one < other < count {
      not (result[one].spans(angle) and result[other].spans(angle))
    }
  }

  List.filled_by(count, index => {
    (from, to) = (full_turn * index / count, full_turn * (index + 1) / count)
    Wrap { seam: (seam + from) % full_turn, span: to - from }
  })
}

// The angle at which the next panel starts.
pub fn Wrap.seam_line(self) -> Angle { (@seam + @span) % full_turn }

// Where the panel's far edge is.
pub fn Wrap.end(self) -> Place { @span + @lap }

// Whether the panel lies at `angle`, overlap aside.
pub spec fn Wrap.spans(self, angle: Int) -> Bool {
  @seam <= angle < @seam + @span or angle + full_turn < @seam + @span
}

// Whether there's metal at `place`, and it lies at `angle` once the panel is rolled.
pub spec fn Wrap.covers(self, place: Int, angle: Int) -> Bool {
  0 <= place < @span + @lap and (@seam + place) % full_turn == angle
}

// How far round `angle` is from the panel's seam.
pub fn Wrap.place_of(self, angle: Angle) -> Angle {
  claim (@seam + result) % full_turn == angle and (result < @span) == @spans(angle)

  if angle >= @seam { angle - @seam } else { angle - @seam + full_turn }
}

// The places to cut, so as to open the boiler at `angle`.
pub fn Wrap.layers_at(self, angle: Angle) -> List<Place> {
  // No metal is left over the opening, and none is cut anywhere else.
  claim every place: Place { result.has(place) == @covers(place, angle) }

  place = @place_of(angle)
  if place >= @end() { return [] }
  if place + full_turn < @end() { [place, place + full_turn] } else { [place] }
}

// A hole that reaches either side of a seam is cut that far in from each edge that meets there.
pub proof fn straddles_both_edges(wrap: Wrap, before: Angle, after: Angle) {
  require 0 < before <= wrap.span, after < wrap.span
  claim wrap.layers_at((wrap.seam + after) % full_turn).has(after)
  claim wrap.layers_at((wrap.seam_line() + full_turn - before) % full_turn).has(wrap.span - before)
}

test "the overlap covers the start of the panel again" {
  wrap = Wrap { seam: from_bearing(359), lap: from_bearing(5) }
  expect wrap.layers_at(from_bearing(359)) == [0, full_turn]
  expect wrap.layers_at(from_bearing(2)) == [3_000_000, 363_000_000]
  expect wrap.layers_at(from_bearing(4)) == [5_000_000]
  expect wrap.layers_at(from_bearing(358)) == [359_000_000]
}

test "one panel of several covers its own share, and the start of the next" {
  shares = divide(from_bearing(100), 3)
  expect shares.map(share => share.seam) == [100_000_000, 220_000_000, 340_000_000]
  last = Wrap { ..shares[2], lap: from_bearing(5) }
  expect last.layers_at(from_bearing(339)).is_empty()
  expect last.layers_at(from_bearing(0)) == [20_000_000]
  expect last.layers_at(from_bearing(104)) == [124_000_000]
  expect last.layers_at(from_bearing(105)).is_empty()
}
