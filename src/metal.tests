import vectors { vec2 }
import ./design { Design }
import ./jacket { Jacket }
import ./measure

// The barrel is 2035.62 by 1000, and the hole is 358 by 340, with its middle at 1005.31 across.
fn is_kept_at(across: F64, down: F64, dome: measure.Position = 550) -> Bool {
  var design = Design.sample()
  design.uprights[0].position = dome
  at = vec2(across, down)
  Metal(Jacket(design).pieces[0]).patch(at, 40.0).is_kept(bounds.square(at, 2.0))
}

test "metal is kept inside every edge, and on the seam line and in the overlap" {
  expect is_kept_at(each(3.0, 500.0, 2010.62, 2032.0), each(3.0, 550.0, 997.0))
  expect not is_kept_at(each(-3.0, 1.0, 2034.0, 2039.0), each(-3.0, 550.0, 1003.0))
  expect not is_kept_at(500.0, each(-3.0, 1.0, 999.0, 1003.0))
}

test "it isn't kept in a hole, or across its edge" {
  expect is_kept_at(1005.0, each(377.0, 723.0))
  expect not is_kept_at(1005.0, each(379.0, 390.0, 710.0, 721.0))
}

test "nor where a hole bites into an edge" {
  expect is_kept_at(each(820.0, 1190.0), 997.0, 1000)
  expect not is_kept_at(each(832.0, 1180.0), 997.0, 1000)
}
