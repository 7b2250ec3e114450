// Keeps the rounding of points from adding up along an edge.
//
// A pattern's points are rounded to a hundredth. On an edge that's in many lengths, such as a ring
// of twelve panels, those errors can come to more than a fine tolerance, and more marks wouldn't
// help. So a panel is shifted a little before it's rounded, which changes the way that each point
// goes. Its blank moves with it, so the shift has no other effect.
import vectors { Vec2, vec2 }
import ./design { Part, PieceId }
import ./shell { Shell }
import ./wrap { Span }

// One retry nearly always mends a ring, and two in three mend a hole that crosses 200 sections.
pub const max_retries = 16

const hundredth = vec2(0.01, 0.01)

// It's an uneven share of a hundredth each way, so no two counts of retries round alike.
const shift_per_retry = vec2(0.00754878, 0.0056984)

// How each panel of a jacket is shifted.
pub type Stagger { retries: Map<Part, Int> }

pub fn Stagger.new() -> Stagger { Stagger { retries: Map() } }

// Has all of the part's panels rounded another way.
pub fn Stagger.retry(edit self, part: Part) { @retries.increment(part) }

// A cone's panels would all round the same way, so each starts at its own share of a hundredth. A
// barrel's lie end to end, so their errors cancel already.
pub fn Stagger.shift(self, id: PieceId, surface: Shell, span: Span) -> Vec2<F64> {
  fraction = if surface.growth == 0.0 { 0.0 } else { F64(id.panel * span) / F64(wrap.full_turn) }
  hundredth * fraction + shift_per_retry * F64(@retries.get(id.part) else 0)
}
