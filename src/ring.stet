// A ring is the circle where two sections meet, or where the boiler ends.
import math { tau }
import ./course { Course }
import ./edges { Edge }
import ./joint { Joint, Layout }
import ./measure { to_mm }
import ./panel { Panel }
import ./pattern { Label, Line, Role }
import ./wrap { Angle, Place, Wrap, full_turn }

// A ring's mark, as it lies on one of the edges that meet there.
data Stop { place: Place, index: Size }

// Lists a ring's marks in the order that they come along a panel's edge.
fn stops_along(share: Wrap, angles: [Angle]) -> List<Stop> {
  // Each mark from seam to seam is on the edge, and comes to its own angle when the panel is
  // rolled. So the marks of two edges line up, wherever their seams are.
  claim every index, angle in angles {
    if share.spans(angle) or angle == share.seam_line() { result.any(stop => stop.index == index) }
  }

  claim every stop in result {
    stop.index < angles.size and (share.seam + stop.place) % full_turn == angles[stop.index]
  }

  var stops = List<Stop>()
  for index, angle in angles {
    place = share.place_of(angle)
    if place < share.span { stops.push(Stop { place, index }) }
    if angle == share.seam_line() { stops.push(Stop { place: share.span, index }) }
  }

  stops.sorted_by(stop => stop.place)
}

// Equal divisions from the top, and every seam of each section.
fn mark_angles(courses: [Course], divisions: Size) -> List<Angle> {
  var angles: List<Angle> = courses.flat_map(course => course.panels.map(panel => panel.wrap.seam))
  for division in 0..divisions { angles.push(full_turn * division / divisions) }
  angles.sort()
  angles.dedup()
  angles
}

fn edge(panel: Panel, role: Role, x: F64, angles: [Angle], first_mark: Int) -> Line {
  claim result.is_numbered_within(first_mark, first_mark + angles.size)
  claim result.role == role
  claim every index, angle in angles {
    if panel.wrap.spans(angle) { result.has_mark(first_mark + index) }
  }

  stops = stops_along(panel.wrap, angles)
    .map(stop => (wrap.to_radians(stop.place), Label.mark(first_mark + stop.index)))
  points = pattern.follow(stops, round => panel.unroll(x, round))
  title = if role is :upper_edge { "Front edge" } else { "Rear edge" }
  Line { piece: panel.id, title, role, points }
}

// One side of the ring, which has a line on each panel.
fn side(course: Course, role: Role, x: F64, angles: [Angle], first_mark: Int) -> List<Line> {
  claim every line in result {
    line.is_numbered_within(first_mark, first_mark + angles.size)
  }

  claim has_marks(result, role, first_mark, angles.size)

  course.panels.map(panel => edge(panel, role, x, angles, first_mark))
}

// Whether each of `count` numbers is on a line that has this role.
spec fn has_marks(lines: [Line], role: Role, first: Int, count: Int) -> Bool {
  every index in 0..count {
    any line in lines { line.role == role and line.has_mark(first + index) }
  }
}

fn edges_at(ring: Size, section_count: Size) -> (Edge, Edge?) {
  if ring == 0 { return (:upper(:section(0)), none) }
  (:lower(:section(ring - 1)), if ring < section_count { :upper(:section(ring)) } else { none })
}

// Lays out the ring in front of `courses[ring]`, or behind the last course.
pub fn lay_out(courses: [Course], ring: Size, divisions: Size, first_mark: Int) -> Layout {
  claim if 0 < ring < courses.size {
    result.joint.joins(:lower(:section(ring - 1)), :upper(:section(ring)))
  }

  // Both sides have every one of the ring's numbers, and no other.
  claim result.is_numbered_from(first_mark)
  claim if ring > 0 {
    has_marks(result.lines, :lower_edge, first_mark, result.mark_count)
  }

  claim if ring < courses.size {
    has_marks(result.lines, :upper_edge, first_mark, result.mark_count)
  }

  neighbors = courses[max(ring - 1, 0)..min(ring + 1, courses.size)]
  angles = mark_angles(neighbors, divisions)
  x = if ring == 0 { 0.0 } else { courses[ring - 1].shell.rear }

  var lines = List<Line>()
  if ring > 0 {
    lines.append(side(courses[ring - 1], :lower_edge, x, angles, first_mark))
  }

  if ring < courses.size {
    lines.append(side(courses[ring], :upper_edge, x, angles, first_mark))
  }

  // An edge at an end meets no other, so it's compared with the girth that was drawn.
  (title, other_length) = if neighbors is [front, rear] {
    ("{front.name} to {rear.name}", length_on(rear, lines))
  } else {
    end = if ring == 0 { "front" } else { "rear" }
    ("{neighbors[0].name} {end} end", tau * neighbors[0].shell.radius_at(x))
  }

  meeting = Joint {
    part: neighbors[0].part,
    edges: edges_at(ring, courses.size),
    title,
    marks: "{first_mark}-{first_mark + angles.size - 1}",
    lengths: (to_mm(length_on(neighbors[0], lines)), to_mm(other_length)),
    stray: joint.worst_stray(lines),
  }

  Layout { joint: meeting, lines, mark_count: angles.size }
}

fn length_on(course: Course, lines: [Line]) -> F64 {
  lines.sum(line => if line.piece.part == course.part { line.marked_length() } else { 0.0 })
}
