// The metal round one section: its shell, and the panels that go round it.
import ./design { Design, Part, PieceId }
import ./panel { Panel }
import ./shell { Shell }
import ./stagger { Stagger }
import ./wrap { Angle, Place }

pub type Course {
  pub readonly part: Part,
  pub readonly name: Text,
  pub readonly shell: Shell,
  pub readonly panels: List<Panel>,
}
  claim every at, panel in @panels { panel.id == PieceId { part: @part, panel: at } }
  // Each ends where the next begins, and its overlap lies on that one alone.
  claim every at, panel in @panels {
    next = @panels[(at + 1) % @panels.size].wrap
    panel.wrap.seam_line() == next.seam and panel.wrap.lap < next.span
  }
  // The panels leave no gap, and only their overlaps lie over one another.
  claim every angle: Angle {
    any panel in @panels { panel.wrap.spans(angle) }
  }
  claim every angle: Angle, one: Size, other: Size {
    if one < other < @panels.size {
      not (@panels[one].wrap.spans(angle) and @panels[other].wrap.spans(angle))
    }
  }

pub fn courses_of(design: Design, stagger: Stagger = Stagger()) -> List<Course> {
  claim result.size == design.sections.size
  claim every index, made in result {
    made.part == :section(index)
      and made.panels.size == design.sections[index].panels
      and made.panels[0].wrap.seam == wrap.from_bearing(design.sections[index].seam)
      and every panel in made.panels {
        (panel.wrap.span - wrap.full_turn / made.panels.size).abs() <= 1
      }
  }

  shells = shell.shells_of(design)
  List.filled_by(shells.size, index => Course(design, index, shells[index], stagger))
}

// Which of these neighboring courses is at `x`, or nearest to it.
pub fn index_at(courses: [Course], x: F64) -> Size {
  courses[1..].partition_point(course => course.shell.front <= x)
}

fn Course.new(design: Design, index: Size, surface: Shell, stagger: Stagger) -> Course {
  part: Part = :section(index)
  section = design.sections[index]
  shares = wrap.divide(wrap.from_bearing(section.seam), section.panels)
  panels = List.filled_by(shares.size, at => {
    room = shares[(at + 1) % shares.size].span
    Panel(PieceId { part, panel: at }, surface, shares[at], design.made_overlap(), room, stagger)
  })

  Course { part, name: design.name_of(part), shell: surface, panels }
}

// Each panel to cut, and the place on it, so as to open the boiler at `angle`.
pub fn Course.layers_at(self, angle: Angle) -> List<(Size, Place)> {
  // No metal is left over the opening, and none is cut anywhere else.
  claim every at: Size, place: Place {
    result.has((at, place)) == (at < @panels.size and @panels[at].wrap.covers(place, angle))
  }

  claim any layer in result {
    layer.0 < @panels.size and layer.1 < @panels[layer.0].wrap.span
  }

  var layers = List<(Size, Place)>()
  for at, panel in @panels {
    for place in panel.wrap.layers_at(angle) { layers.push((at, place)) }
  }

  prove every at, panel in @panels {
    if panel.wrap.spans(angle) { layers.has((at, panel.wrap.place_of(angle))) }
  }

  layers
}
