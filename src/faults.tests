// Compares the faults of uprights with a model, which feels its way along each in small steps.
import math
import ./boiler { circle_at, hilly, on_boiler }
import ./design { Design }
import ./jacket { Jacket }
import ./measure { to_float }

const steps = 2000

// The model can't tell whether something with less room than this just fits, or just doesn't.
const too_close_to_call = 0.5

// For each fault that an upright may have, in the order that they're reported: its message, and
// the room that there is to spare.
fn clearances(design: Design, index: Size) -> List<(Text, F64)> {
  upright = design.uprights[index]
  (x, y) = (to_float(upright.position), to_float(upright.offset))
  radius = to_float(upright.diameter) / 2.0
  length = design.sections.sum(section => to_float(section.length))
  top = on_boiler(design, x, 0.0).z + to_float(upright.height)

  var to_side = F64.infinity(), to_top_line = F64.infinity()
  for step in -steps..=steps {
    along = radius * F64(step) / F64(steps)
    half_width = max(radius.powi(2) - along.powi(2), 0.0).sqrt()
    to_side = min(to_side, circle_at(design, x + along).0 - y.abs() - half_width)
    to_top_line = min(to_top_line, top - on_boiler(design, x + along, 0.0).z)
  }

  var found: List<(Text, F64)> = [
    ("runs past the end of the boiler", min(x, length - x) - radius),
    ("overhangs the side of the boiler", to_side),
    ("is too short to clear the slope that it stands on", to_top_line),
    ("has no room for so wide an overlap", math.tau * radius - to_float(design.overlap)),
  ]

  for earlier, other in design.uprights[..index] {
    apart = (x - to_float(other.position)).hypot(y - to_float(other.offset))
    found.push(("runs into Pipe {earlier + 1}", apart - radius - to_float(other.diameter) / 2.0))
  }

  found
}

fn check_faults(design: Design) {
  jacket = Jacket(design)
  for index in 0..design.uprights.size {
    var expected = List<Text>()
    if clearances(design, index).first_where(((_, room)) => room < too_close_to_call)
        is some((message, room)) {
      if room > -too_close_to_call { continue }
      expected.push(message)
    }

    found = jacket.faults.filter(fault => fault.part == :upright(index))
    expect found.map(fault => fault.message) == expected
  }
}

test "an upright is at fault exactly when it has no room" (seed: u64) { check_faults(hilly(seed)) }

test "each fault comes up on the first hilly boilers, and is found" {
  var messages = Set<Text>()
  for seed in 0..30 {
    design = hilly(u64(seed))
    check_faults(design)
    for fault in Jacket(design).faults { messages.add(fault.message) }
  }

  for start in ["runs past", "overhangs", "is too short", "has no room", "runs into Pipe 3"] {
    expect messages.any(message => message.starts_with(start))
  }
}
