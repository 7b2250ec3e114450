// The metal round a section, or a share of one: the shell from seam to seam, and the overlap.
import math { tau }
import vectors { Vec2, vec2 }
import ./design { PieceId }
import ./measure { Overlap, to_float }
import ./pattern { Point }
import ./shell { Shell }
import ./wrap { Angle, Span, Wrap }
import ./joint

pub type Panel {
  pub readonly id: PieceId,
  pub readonly shell: Shell,
  pub readonly wrap: Wrap,
  // If so, the panel has no overlap, and the jacket reports a fault.
  pub readonly is_overlap_too_long: Bool,
  // Rotates the unrolled shell so that the ends of its front edge are level.
  rotation: Vec2<F64>,
  stagger: Vec2<F64>,
}

// Each nudge moves a pattern this far before its points are rounded, so that they round other ways.
// It's an uneven share of a hundredth each way, so no two counts of nudges round alike.
const nudge = vec2(0.00754878, 0.0056984)

// `room` is how far round the next panel goes, which the overlap lies on.
pub fn Panel.new(
  id: PieceId,
  surface: Shell,
  share: Wrap,
  overlap: Overlap,
  room: Span,
  nudges: Int,
) -> Panel {
  lap = lap_angle(surface, share, overlap, room)
  wrapping = Wrap { ..share, lap: lap else 0 }
  start = surface.unroll(surface.front, wrap.to_radians(share.seam))
  chord = surface.unroll(surface.front, wrap.to_radians(share.seam + wrapping.end())) - start
  tilt = chord.y.atan2(chord.x)
  Panel {
    id,
    shell: surface,
    wrap: wrapping,
    is_overlap_too_long: lap is none,
    rotation: vec2(tilt.cos(), -tilt.sin()),
    stagger: stagger_for(id, surface, share) + nudge * F64(nudges),
  }
}

// Points are rounded to a hundredth. A cone's panels would all round the same way, which adds up
// round a ring, so each is first moved by its own share of a hundredth. A barrel's lie end to end,
// so their errors cancel already.
fn stagger_for(id: PieceId, surface: Shell, share: Wrap) -> Vec2<F64> {
  if surface.growth == 0.0 { return Vec2.zero<F64>() }
  vec2(0.01, 0.01) * (F64(id.panel * share.span) / F64(wrap.full_turn))
}

// The overlap carries on round the cone, until its corner at the smaller end is the stated width
// from the seam line. Returns none if it would come to the next seam line first, or if a nearly
// flat cone's pattern would close up into a ring.
fn lap_angle(surface: Shell, share: Wrap, overlap: Overlap, room: Span) -> Angle? {
  round = surface.angle_to_reach(wrap.to_radians(share.seam_line()), to_float(overlap))
  lap = wrap.from_radians(round)
  if lap >= room { return none }

  fan = surface.fan(wrap.to_radians(share.seam + share.span + lap))
    - surface.fan(wrap.to_radians(share.seam))
  if lap > 0 and fan.abs() >= tau { none } else { lap }
}

// `round` is in radians from the edge where the panel starts.
pub fn Panel.unroll(self, x: F64, round: F64) -> Vec2<F64> {
  @shell.unroll(x, wrap.to_radians(@wrap.seam) + round).rotate(@rotation) + @stagger
}

// The outline of the overlap, which is empty if there's none.
pub fn Panel.overlap(self, divisions: Size) -> List<Point> {
  if @wrap.lap == 0 { return [] }
  @lap_edge(@shell.front, divisions) + @lap_edge(@shell.rear, divisions).reversed()
}

fn Panel.lap_edge(self, x: F64, divisions: Size) -> List<Point> {
  (span, lap) = (wrap.to_radians(@wrap.span), wrap.to_radians(@wrap.lap))
  joint.lap_curve(span, lap, divisions, [], round => @unroll(x, round))
}
