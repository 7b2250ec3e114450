// The boiler in the round, for the tests' models. It shares no geometry with the program.
import vectors { Vec3, vec3 }
import ./design { Design }
import ./measure { Bearing, Mm, to_float }

// The boiler's radius, and the height of its axis, at `x`.
pub fn circle_at(design: Design, x: F64) -> (F64, F64) {
  var radius = to_float(design.front_diameter) / 2.0, axis = 0.0, left = x
  for section in design.sections {
    if section.taper is some(taper) and left > 0.0 {
      gain =
        (to_float(taper.rear_diameter) / 2.0 - radius) * min(left / to_float(section.length), 1.0)
      radius += gain
      if taper.lie is :flat_bottom { axis += gain }
      if taper.lie is :flat_top { axis -= gain }
    }

    left -= to_float(section.length)
  }

  (radius, axis)
}

pub fn on_boiler(design: Design, x: F64, angle: F64) -> Vec3<F64> {
  (radius, axis) = circle_at(design, x)
  vec3(x, radius * angle.sin(), axis + radius * angle.cos())
}

pub fn radians(bearing: Bearing) -> F64 { (F64(bearing.units) / 100.0).to_radians() }

pub fn mm(whole: Int) -> Mm { Mm.units(whole * 100) }
