import ./design { Section }

fn all_fields(design: Design) -> List<Field> {
  design.parts().flat_map(part => part_fields(design, part)) + job_fields
}

test "a field holds what it was set to, or else refuses and changes nothing" (
  choice: u8,
  number: Mm,
) {
  var design = Design.sample()
  fields = all_fields(design)
  field = fields[choice % fields.size]
  field.set(edit design, number) catch _ {
    expect design == Design.sample()
    return
  }

  expect field.read(design) == :mm(number) or field.read(design) == :bearing(as_bearing(number))

  // The barrel and the front of the cone are one diameter.
  changed = fields.filter(other => other.read(design) != other.read(Design.sample()))
  expect changed.all(other => other == field)
    or changed == [:barrel_diameter(0), :front_diameter(1)]
}

test "a refusal gives the range" {
  var design = Design.sample()
  expect Field.length(0).set(edit design, 0.99) fails Refusal { message: "must be from 1 to 50000" }
  Field.length(0).set(edit design, each(1, 50_000))
}

test "changing a barrel's diameter changes the end of the cone that leads to it" {
  var design = Design.sample()
  design.sections.push(Section { length: 300 })
  Field.barrel_diameter(2).set(edit design, 800)
  expect [0, 1, 2, 3].map(ring => design.ring_diameter(ring)) == [640, 640, 800, 800]
}

fn after_nudge(field: Field, step: Mm) -> Text {
  var design = Design.sample()
  field.nudge(edit design, step)
  field.show(design)
}

test "a nudge steps a length, turns a seam and cycles a taper" {
  expect after_nudge(:position(0), -0.1) == "549.9 mm"
  expect after_nudge(:tolerance, -100) == "0.95 mm"
  expect after_nudge(:section_seam(0), -100) == "right 80°"
  expect after_nudge(:section_seam(0), -190) == "top 350°"
  expect after_nudge(:upright_seam(0), 100) == "right 280°"
  expect after_nudge(:lie(1), 10) == "flat top" and after_nudge(:lie(1), -10) == "centered"
}
