// The surface of one section, in the round and unrolled. Its ends are upright circles, whose
// centers may be at different heights, so it's a cylinder, a right cone or an oblique cone.
//
// In the round, x runs from the front of the boiler to the rear, y to the right as seen from the
// rear, and z up. An angle is in radians from the top, toward the right.
import math { pi, tau }
import vectors { Vec2, vec2 }
import ./design { Design }
import ./measure { to_float }

// The five-point Gauss-Legendre rule: each point from -1 to 1, and its weight.
const gauss_points = [
  (-0.906179845938664, 0.23692688505618908),
  (-0.5384693101056831, 0.47862867049936647),
  (0.0, 0.5688888888888889),
  (0.5384693101056831, 0.47862867049936647),
  (0.906179845938664, 0.23692688505618908),
]

// A width that's short by no more than this has been reached. It's in millimeters.
const near_enough = 1e-6

pub data Shell {
  front: F64,  // The x of each end.
  rear: F64,
  radius: F64,  // At the front.
  growth: F64,  // What the radius gains from front to rear.
  axis: F64,    // The z of the front's center.
  rise: F64,    // What that gains from front to rear.
}

pub fn shells_of(design: Design) -> List<Shell> {
  var shells = List<Shell>(), front: measure.Mm = 0, axis = 0.0
  var radius = to_float(design.front_diameter) / 2.0
  for section in design.sections {
    var growth = 0.0, rise = 0.0
    if section.taper is some(taper) {
      growth = to_float(taper.rear_diameter) / 2.0 - radius
      rise = growth * taper.lie.rise
    }

    rear = front + section.length
    shells.push(Shell { front: to_float(front), rear: to_float(rear), radius, growth, axis, rise })
    front = rear
    axis += rise

    // Adding `growth` could leave a rounding error, which would turn a cylinder into a cone.
    if section.taper is some(taper) { radius = to_float(taper.rear_diameter) / 2.0 }
  }

  shells
}

pub fn Shell.length(self) -> F64 { @rear - @front }

fn Shell.fraction(self, x: F64) -> F64 { (x - @front) / @length() }

pub fn Shell.radius_at(self, x: F64) -> F64 { @radius + @growth * @fraction(x) }

pub fn Shell.axis_at(self, x: F64) -> F64 { @axis + @rise * @fraction(x) }

pub fn Shell.top_at(self, x: F64) -> F64 { @axis_at(x) + @radius_at(x) }

// The length of the straight line that runs from end to end at this angle.
fn Shell.slant(self, angle: F64) -> F64 {
  squares = @length().powi(2) + @growth.powi(2) + @rise.powi(2)
  (squares + 2.0 * @growth * @rise * angle.cos()).sqrt()
}

// Where a point lies on the pattern. The pattern is seen from outside, with its x running round
// the boiler and its y running down the page toward the rear. The angle may pass a whole turn, as
// it does in the overlap.
pub fn Shell.unroll(self, x: F64, angle: F64) -> Vec2<F64> {
  if @growth == 0.0 { return vec2(@radius * angle, x - @front) }

  // A cone fans out from its apex. If it narrows toward the rear, both of these are negative.
  from_apex = @radius_at(x) / @growth * @slant(angle)
  fan = @fan(angle)
  vec2(fan.sin(), fan.cos()) * from_apex
}

// How far round from `start` the smaller end first comes to `width` from the line at `start`, on
// the pattern and square to that line. It's a turn or more if it doesn't get there in less.
pub fn Shell.angle_to_reach(self, start: F64, width: F64) -> F64 {
  radius = min(@radius, @radius_at(@rear))
  if @growth == 0.0 { return width / radius }

  // On a cone the width can peak and fall again, so no step may pass over the peak. Unrolling
  // never bends an edge more than its circle, so the width's rate gains at most `radius` in a
  // radian. Each step goes as far as would make up the shortfall at that gain.
  var round = 0.0
  while round < tau {
    (reached, rate) = @width_between(start, start + round, radius)
    shortfall = width - reached
    if shortfall <= near_enough { break }
    round += ((rate.powi(2) + 2.0 * radius * shortfall).sqrt() - rate) / radius
  }

  round
}

// How far a cone's point at `angle` and `radius` is from the line at `start`, on the pattern,
// and the rate at which that grows with the angle.
fn Shell.width_between(self, start: F64, angle: F64, radius: F64) -> (F64, F64) {
  fan = (@fan(angle) - @fan(start)).abs()
  from_apex = radius / @growth.abs() * @slant(angle)
  outward = -from_apex * @growth * @rise * angle.sin() / @slant(angle).powi(2)
  sideways = from_apex * @fan_rate(angle).abs()
  (from_apex * fan.sin(), outward * fan.sin() + sideways * fan.cos())
}

// The angle of an oblique cone's shortest line, which is its level one.
fn Shell.level_side(self) -> F64 {
  if @growth * @rise > 0.0 { pi } else { 0.0 }
}

// The direction on the pattern of the line at `angle`. It's measured from the line along the
// top, or from an oblique cone's level side.
pub fn Shell.fan(self, angle: F64) -> F64 {
  if @rise == 0.0 { return angle * @fan_rate(0.0) }

  // The cone is symmetrical about its level side, so half a turn is all that's ever integrated.
  turns = ((angle - @level_side()) / tau).round()
  rest = angle - @level_side() - turns * tau
  whole = if turns == 0.0 { 0.0 } else { turns * 2.0 * @integrate_fan(pi) }
  if rest < 0.0 { whole - @integrate_fan(-rest) } else { whole + @integrate_fan(rest) }
}

fn Shell.fan_rate(self, angle: F64) -> F64 {
  slant_squared = @slant(angle).powi(2)
  @growth * (slant_squared - (@rise * angle.sin()).powi(2)).sqrt() / slant_squared
}

// An oblique cone's fan has no closed form. Its rate has a peak at the level side, which is narrow
// if the cone is steep, so the strips narrow toward that side. They're chosen by the shape alone,
// since an adaptive rule stops too soon where its estimates happen to agree.
fn Shell.integrate_fan(self, from_level_side: F64) -> F64 {
  narrowest = min(@length() / @growth.abs() / 4.0, 1.0)
  var total = 0.0, far = from_level_side
  while far > 0.0 {
    near = if far > narrowest { far * 0.7 } else { 0.0 }
    (middle, reach) = (@level_side() + (near + far) / 2.0, (far - near) / 2.0)
    for (point, weight) in gauss_points {
      total += reach * weight * @fan_rate(middle + reach * point)
    }

    far = near
  }

  total
}
