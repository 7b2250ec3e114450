// Which parts of a blank are kept when its piece is cut out.
import vectors { Vec2 }
import ./bounds { Bounds, Index }
import ./pattern { Role }
import ./piece { Piece }

// Distances that differ by less than this are to the same corner.
const same_corner = 1e-9

// A hole is one cut, however many lines it's drawn as.
pub type Cut = outline | hole(Size)

// A straight step along one of the piece's lines. The metal that's kept is on its right.
pub data Step { start: Vec2<F64>, end: Vec2<F64>, line: Size, cut: Cut? }

fn cut_of(role: Role) -> Cut? {
  match role {
    :upper_edge | :lower_edge | :seam_edge | :far_seam_edge | :overlap(_) => :outline
    :hole(upright) | :overlap_hole(upright) => :hole(upright)
    :guide => none
  }
}

pub fn Step.distance(self, at: Vec2<F64>) -> F64 { pattern.distance_to_segment(at, @start, @end) }

pub type Metal { steps: List<Step>, index: Index }

pub fn Metal.new(piece: Piece) -> Metal {
  var steps = List<Step>()
  for index, line in piece.lines {
    points = if line.role.has_metal_on_left() { line.vectors().reversed() } else { line.vectors() }
    for at in 1..points.size {
      (start, end) = (points[at - 1], points[at])
      if start != end {
        steps.push(Step { start, end, line: index, cut: cut_of(line.role) })
      }
    }
  }

  Metal { index: Index(steps.map(step => bounds.between(step.start, step.end))), steps }
}

pub fn Metal.steps_near(self, at: Vec2<F64>, reach: F64) -> List<Step> {
  @index.find(bounds.square(at, reach)).map(found => @steps[found])
}

// The metal round one spot.
pub type Patch { pub readonly steps: List<Step>, cuts: List<Cut> }

// It knows only of the cuts that come within `reach`, so deep in a hole it takes all to be kept.
pub fn Metal.patch(self, at: Vec2<F64>, reach: F64) -> Patch {
  // These are enough to hold each of those cuts' nearest step to anywhere within reach.
  steps = @steps_near(at, reach * 3.0)
  var cuts = List<Cut>()
  for step in steps {
    if step.cut is some(cut) and not cuts.has(cut) and step.distance(at) <= reach { cuts.push(cut) }
  }

  Patch { steps, cuts }
}

pub fn Patch.is_kept(self, area: Bounds) -> Bool {
  not @steps.any(step => step.cut is not none and area.is_crossed_by(step.start, step.end))
    and @cuts.all(cut => @is_spared_by(cut, area.low.mix(area.high, 0.5)))
}

// It goes by the cut's nearest step, or by both of those that meet at its nearest corner.
fn Patch.is_spared_by(self, cut: Cut, at: Vec2<F64>) -> Bool {
  var nearest = F64.infinity(), inward = 0.0
  for step in @steps {
    if step.cut != cut { continue }
    distance = step.distance(at)
    if distance > nearest + same_corner { continue }
    if distance < nearest - same_corner { (nearest, inward) = (distance, 0.0) }
    inward += (step.end - step.start).normalize_or_zero().cross(at - step.start)
  }

  inward > 0.0
}
