// The metal round a section, or a share of one: the shell from seam to seam, and the overlap.
import math { tau }
import vectors { Vec2, vec2 }
import ./design { PieceId }
import ./measure { Overlap, to_float }
import ./overlap { Outline }
import ./pattern { Point }
import ./shell { Shell }
import ./stagger { Stagger }
import ./wrap { Angle, Span, Wrap }
import ./joint

pub type Panel {
  pub readonly id: PieceId,
  pub readonly shell: Shell,
  pub readonly wrap: Wrap,
  // If so, the panel has no overlap, and the jacket reports a fault.
  pub readonly is_overlap_too_long: Bool,
  // Rotates the unrolled shell so that the ends of its front edge are level.
  rotation: Vec2<F64>,
  shift: Vec2<F64>,  // Moves it before its points are rounded, as stagger.stet explains.
}

// `room` is how far round the next panel goes, which the overlap lies on.
pub fn Panel.new(
  id: PieceId,
  surface: Shell,
  share: Wrap,
  overlap: Overlap,
  room: Span,
  stagger: Stagger,
) -> Panel {
  lap = lap_angle(surface, share, overlap, room)
  wrapping = Wrap { ..share, lap: lap else 0 }
  start = surface.unroll(surface.front, wrap.to_radians(share.seam))
  chord = surface.unroll(surface.front, wrap.to_radians(share.seam + wrapping.end())) - start
  tilt = chord.y.atan2(chord.x)
  Panel {
    id,
    shell: surface,
    wrap: wrapping,
    is_overlap_too_long: lap is none,
    rotation: vec2(tilt.cos(), -tilt.sin()),
    shift: stagger.shift(id, surface, share.span),
  }
}

// The overlap carries on round the cone, until its corner at the smaller end is the stated width
// from the seam line. Returns none if it would come to the next seam line first, or if a nearly
// flat cone's pattern would close up into a ring.
fn lap_angle(surface: Shell, share: Wrap, overlap: Overlap, room: Span) -> Angle? {
  round = surface.angle_to_reach(wrap.to_radians(share.seam_line()), to_float(overlap))
  lap = wrap.from_radians(round)
  if lap >= room { return none }

  fan = surface.fan(wrap.to_radians(share.seam + share.span + lap))
    - surface.fan(wrap.to_radians(share.seam))
  if lap > 0 and fan.abs() >= tau { none } else { lap }
}

// `round` is in radians from the edge where the panel starts.
pub fn Panel.unroll(self, x: F64, round: F64) -> Vec2<F64> {
  @shell.unroll(x, wrap.to_radians(@wrap.seam) + round).rotate(@rotation) + @shift
}

pub fn Panel.overlap_outline(self, divisions: Size) -> Outline? {
  if @wrap.lap == 0 { return none }
  Outline { upper: @lap_edge(@shell.front, divisions), lower: @lap_edge(@shell.rear, divisions) }
}

fn Panel.lap_edge(self, x: F64, divisions: Size) -> List<Point> {
  (span, lap) = (wrap.to_radians(@wrap.span), wrap.to_radians(@wrap.lap))
  joint.lap_curve(span, lap, divisions, [], round => @unroll(x, round))
}
