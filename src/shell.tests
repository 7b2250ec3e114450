import vectors { Vec3, vec3 }
import ./design { Lie, Section, Taper }
import ./measure { Bearing, Diameter, Length }

fn cone(front_diameter: Diameter, rear_diameter: Diameter, length: Length, lie: Lie) -> Shell {
  section = Section { length, taper: Taper { rear_diameter, lie } }
  shells_of(Design { front_diameter, sections: [section] })[0]
}

fn Shell.in_the_round(self, x: F64, angle: F64) -> Vec3<F64> {
  vec3(x, @radius_at(x) * angle.sin(), @axis_at(x) + @radius_at(x) * angle.cos())
}

fn is_near(a: F64, b: F64) -> Bool { (a - b).abs() < 0.002 }

test "a barrel unrolls to its circumference by its length" {
  barrel = shells_of(Design.sample())[0]
  corner = barrel.unroll(1000.0, tau) - barrel.unroll(0.0, 0.0)
  expect is_near(corner.x, 640.0 * pi) and is_near(corner.y, 1000.0)
}

test "a right cone unrolls to the textbook's sector" {
  // Its slant is 500, so its edges are 500 and 1000 from the apex, and it fans out by 216 degrees.
  shell = cone(600, 1200, 400, :centered)
  expect is_near(shell.unroll(0.0, 1.0).length(), 500.0)
  expect is_near(shell.unroll(400.0, 1.0).length(), 1000.0)
  expect is_near(shell.fan(tau).to_degrees(), 216.0)
}

test "a cone keeps the bottom or the top level" {
  expect cone(600, 800, 500, :flat_top).top_at(500.0) == 300.0
  expect cone(600, 800, 500, :centered).top_at(500.0) == 400.0
  expect cone(600, 800, 500, :flat_bottom).top_at(500.0) == 500.0
}

// Compares the sides and diagonals of a thin strip, which lies almost flat already.
fn check_strip(shell: Shell, angle: F64) {
  next = angle + 0.0001
  corners = [(shell.front, angle), (shell.rear, angle), (shell.front, next), (shell.rear, next)]
  for (x, a) in corners {
    for (other_x, b) in corners {
      flat = (shell.unroll(x, a) - shell.unroll(other_x, b)).length()
      expect is_near(flat, (shell.in_the_round(x, a) - shell.in_the_round(other_x, b)).length())
    }
  }
}

test "unrolling stretches nothing" (
  front: Diameter,
  rear: Diameter,
  length: Length,
  lie: Lie,
  bearing: Bearing,
) {
  check_strip(cone(front, rear, length, lie), (F64(bearing.units) / 50.0).to_radians())
}

test "a steep oblique cone has no kink where adaptive integration left one" {
  check_strip(cone(9761.50, 3271.56, 185.74, :flat_top), 25.0.to_radians())
  check_strip(cone(4836.32, 1591.90, 185.74, :flat_top), 25.0.to_radians())
}

test "the edges of the most extreme cones keep their length" {
  shell = cone(each(2, 9999.99), 10_000, each(1, 50_000), each(Lie.all))
  steps = 7200
  var total = 0.0, last = shell.unroll(shell.rear, 1.0)
  for step in 1..=steps {
    next = shell.unroll(shell.rear, 1.0 + tau * F64(step) / F64(steps))
    total += (next - last).length()
    last = next
  }

  expect (total - 10_000.0 * pi).abs() < 0.01
}
