import ./boiler
import ./design { Section, Sheet, Upright }

fn all_fields(design: Design) -> List<Field> {
  design.parts().flat_map(part => part_fields(design, part)) + job_fields
}

test "a field holds what it was set to, or else refuses and changes nothing" (
  choice: u8,
  number: Mm,
) {
  var design = Design.sample()
  fields = all_fields(design)
  field = fields[choice % fields.size]
  field.set(edit design, number) catch _ {
    expect design == Design.sample()
    return
  }

  expect match field.read(design) {
    :mm(length) => length == number
    :bearing(bearing) => bearing == as_bearing(number)
    :count(count) => boiler.mm(count) == number
    :lie(_) => false
  }

  // The barrel and the front of the cone are one diameter.
  changed = fields.filter(other => other.read(design) != other.read(Design.sample()))
  expect changed.all(other => other == field)
    or changed == [:barrel_diameter(0), :front_diameter(1)]
}

test "a refusal gives the range" {
  var design = Design.sample()
  expect Field.length(0).set(edit design, 0.99) fails Refusal { message: "must be from 1 to 50000" }
  Field.length(0).set(edit design, each(1, 50_000))
}

test "panels are a whole number from 1 to 12, which a nudge changes by one" {
  var design = Design.sample()
  expect Field.panels(1).set(edit design, each(0, 13, 2.5, -1, 0.99, 12.01)) fails Refusal {
    message: "must be a whole number from 1 to 12",
  }

  expect Field.panels(1).nudge(edit design, -10) fails Refusal { .. }
  Field.panels(1).set(edit design, 12)
  expect Field.panels(1).nudge(edit design, 0.1) fails Refusal { .. }
  Field.panels(1).nudge(edit design, each(-0.1, -1, -10, -100))
  expect design.sections.map(section => section.panels) == [1, 11]
}

test "Round to takes only its four choices" {
  var design = Design.sample()
  number = Mm.units(each(-100..=200))
  is_taken = {
    Field.round_to.set(edit design, number)
    true
  } catch _ {
    false
  }

  expect is_taken == (number.units is 1 | 10 | 50 | 100)
  expect design.round_to == if is_taken { number } else { 0.01 }
}

test "changing a barrel's diameter changes the end of the cone that leads to it" {
  var design = Design.sample()
  design.sections.push(Section { length: 300 })
  Field.barrel_diameter(2).set(edit design, 800)
  expect [0, 1, 2, 3].map(ring => design.ring_diameter(ring)) == [640, 640, 800, 800]
}

test "a diameter belongs to the nearest cone in front of it" {
  var design = Design.sample()
  design.sections.push(Section { length: 300, taper: Taper { rear_diameter: 700 } })
  Field.rear_diameter(2).set(edit design, 800)
  expect [0, 1, 2, 3].map(ring => design.ring_diameter(ring)) == [640, 640, 760, 800]
}

fn after_nudge(field: Field, step: Mm) -> Text {
  var design = Design.sample()
  field.nudge(edit design, step)
  field.show(design)
}

test "a nudge steps a length, turns a seam and cycles a taper" {
  expect after_nudge(:position(0), -0.1) == "549.9 mm"
  expect after_nudge(:tolerance, -100) == "0.95 mm"
  expect after_nudge(:section_seam(0), -100) == "right 80°"
  expect after_nudge(:section_seam(0), -190) == "top 350°"
  expect after_nudge(:upright_seam(0), 100) == "right 280°"
  expect after_nudge(:lie(1), 10) == "flat top" and after_nudge(:lie(1), -10) == "centered"
}

test "each field sets its own measurement, of its own part" {
  var design = Design.sample()
  design.uprights.push(design.uprights[0])
  for index, field in part_fields(design, :upright(1))
      + job_fields.filter(other => other is not :round_to)
      + [:length(1), :front_diameter(1), :rear_diameter(1), :section_seam(1)] {
    field.set(edit design, boiler.mm(11 + index))
  }

  Field.round_to.set(edit design, 0.5)
  dome = Upright { kind: :dome, position: 11, diameter: 12, height: 13, offset: 14, seam: 15 }
  cone = Section { length: 20, seam: 23, taper: Taper { rear_diameter: 22, lie: :flat_bottom } }
  expect design == Design {
    front_diameter: 21,
    sections: [Design.sample().sections[0], cone],
    uprights: [Design.sample().uprights[0], dome],
    overlap: 16,
    tolerance: 17,
    round_to: 0.5,
    sheet: Sheet { length: 18, width: 19 },
  }
}
