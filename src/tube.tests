import math { pi }
import ./design { Section, Taper, Upright }
import ./measure { Mm, to_mm }

const dome = Design.sample().uprights[0]

fn stand(upright: Upright, boiler: Design = Design.sample()) -> Tube {
  Tube(Design { ..boiler, uprights: [upright] }, 0, course.courses_of(boiler))
}

fn degrees(angles: [F64]) -> List<Mm> { angles.map(angle => to_mm(angle.to_degrees())).sorted() }

test "a dome is shortest fore and aft, and reaches down the barrel's sides" {
  expect to_mm(stand(dome).unroll_foot(each(0.0, pi)).y) == 260

  // 260 + 320 - sqrt(320^2 - 170^2)
  expect to_mm(stand(dome).unroll_foot(each(0.5, 1.5) * pi).y) == 308.89
}

test "a quarter turn from a seam at the rear is the right-hand side" {
  foot = stand(Upright { ..dome, diameter: 120, offset: 100 }).foot(pi / 2.0)
  expect degrees([foot.angle]) == [30]
}

test "an upright has to stand wholly on the boiler" {
  expect stand(Upright { ..dome, position: each(0, 169.99, 1530.01, 9000) }) fails :past_the_end
  expect stand(Upright { ..dome, diameter: 640 }) fails :overhangs
  expect stand(Upright { ..dome, offset: each(150, -150, 2000) }) fails :overhangs
  expect stand(Upright { ..dome, position: 1300, height: 29 }) fails :too_short
  expect stand(Upright { ..dome, diameter: 7.9 }) fails :overlap_too_long

  _ = stand(Upright { ..dome, position: each(170, 1530), offset: 149.99, height: 30 })
}

test "a thin pipe that's wholly beside the boiler overhangs it" {
  expect stand(Upright { ..dome, diameter: 10, offset: each(330, -330, 500) }) fails :overhangs
}

test "an upright has to clear the top line, whichever way that slopes" {
  // The top line is 20 higher at one side of the dome than at its center.
  ends: (Mm, Mm) = each((640, 840), (840, 640))
  (front_diameter, rear_diameter) = ends
  taper = Taper { rear_diameter, lie: :flat_bottom }
  cone = Design { front_diameter, sections: [Section { length: 1700, taper }] }
  expect stand(Upright { ..dome, height: 19.99 }, cone) fails :too_short
  _ = stand(Upright { ..dome, height: 20.01 }, cone)
}

test "the foot crosses a ring that it straddles, and not one that it touches" {
  expect degrees(stand(Upright { ..dome, position: 915 }).ring_crossings()) == [60, 300]
  expect stand(Upright { ..dome, position: each(830, 1170) }).ring_crossings().is_empty()
}

test "the foot crosses a seam on top and its overlap, and not one underneath" {
  expect stand(dome).seam_crossings().is_empty()
  var boiler = Design.sample()
  boiler.sections[0].seam = 0
  expect degrees(stand(Upright { ..dome, seam: 90 }, boiler).seam_crossings())
    == [90, 98.45, 261.55, 270]
}
