// A ring is the circle where two sections meet, or where the boiler ends.
import math { tau }
import ./joint { Joint, Layout }
import ./measure { to_mm }
import ./panel { Panel }
import ./pattern { Edge, Label, Line, Role }
import ./wrap { Angle, Place, Wrap, full_turn }

// A ring's mark, as it lies on one of the edges that meet there.
data Stop { place: Place, index: Size }

// Lists a ring's marks in the order that they come along a sheet's edge.
fn stops_along(sheet: Wrap, angles: [Angle]) -> List<Stop> {
  // Each mark is on the edge, and comes to its own angle when the sheet is rolled. So the marks of
  // two edges line up, wherever their seams are.
  claim every index in 0..angles.size { result.any(stop => stop.index == index) }
  claim every stop in result {
    stop.index < angles.size and (sheet.seam + stop.place) % full_turn == angles[stop.index]
  }

  var stops = List<Stop>()
  for index, angle in angles {
    stops.push(Stop { place: sheet.place_of(angle), index })
    if angle == sheet.seam { stops.push(Stop { place: full_turn, index }) }
  }

  stops.sorted_by(stop => stop.place)
}

// Equal divisions from the top, and the seam of each section.
fn mark_angles(panels: [Panel], divisions: Size) -> List<Angle> {
  var angles: List<Angle> = panels.map(panel => panel.wrap.seam)
  for division in 0..divisions { angles.push(full_turn * division / divisions) }
  angles.sort()
  angles.dedup()
  angles
}

fn edge(panel: Panel, role: Role, x: F64, angles: [Angle], first_mark: Int) -> Line {
  claim result.is_numbered_within(first_mark, first_mark + angles.size)
  claim every index in 0..angles.size { result.has_mark(first_mark + index) }

  stops = stops_along(panel.wrap, angles)
    .map(stop => (wrap.to_radians(stop.place), Label.mark(first_mark + stop.index)))
  points = pattern.follow(stops, round => panel.unroll(x, round))
  title = if role is :upper_edge { "Front edge" } else { "Rear edge" }
  Line { piece: panel.id, title, role, points }
}

fn edges_at(ring: Size, section_count: Size) -> (Edge, Edge?) {
  if ring == 0 { return (:upper(:section(0)), none) }
  (:lower(:section(ring - 1)), if ring < section_count { :upper(:section(ring)) } else { none })
}

// Lays out the ring in front of `panels[ring]`, or behind the last panel.
pub fn lay_out(panels: [Panel], ring: Size, divisions: Size, first_mark: Int) -> Layout {
  claim if 0 < ring < panels.size {
    result.joint.joins(:lower(:section(ring - 1)), :upper(:section(ring)))
  }

  // Both edges have every one of the ring's numbers, and no other.
  claim result.is_numbered_from(first_mark)
  claim every line in result.lines {
    every index in 0..result.mark_count { line.has_mark(first_mark + index) }
  }

  neighbors = panels[max(ring - 1, 0)..min(ring + 1, panels.size)]
  angles = mark_angles(neighbors, divisions)
  x = if ring == 0 { 0.0 } else { panels[ring - 1].shell.rear }

  var lines = List<Line>()
  if ring > 0 {
    lines.push(edge(panels[ring - 1], :lower_edge, x, angles, first_mark))
  }

  if ring < panels.size {
    lines.push(edge(panels[ring], :upper_edge, x, angles, first_mark))
  }

  // An edge at an end meets no other, so it's compared with the girth that was drawn.
  (title, other_length) = if neighbors is [front, rear] {
    ("{front.name} to {rear.name}", lines[1].marked_length())
  } else {
    end = if ring == 0 { "front" } else { "rear" }
    ("{neighbors[0].name} {end} end", tau * neighbors[0].shell.radius_at(x))
  }

  meeting = Joint {
    part: lines[0].piece.part,
    edges: edges_at(ring, panels.size),
    title,
    marks: "{first_mark}-{first_mark + angles.size - 1}",
    lengths: (to_mm(lines[0].marked_length()), to_mm(other_length)),
    stray: joint.worst_stray(lines),
  }

  Layout { joint: meeting, lines, mark_count: angles.size }
}
