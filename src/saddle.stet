// A saddle is where an upright's foot meets the hole that's cut for it.
//
// There's a mark wherever the foot crosses a ring, a seam or the edge of an overlap. So each span
// from one mark to the next is wholly on a panel or wholly off it, and no curve has to be clipped.
part proofs/saddle

import math { tau }
import ./course
import ./joint { Joint, Layout, same_mark }
import ./measure { to_mm }
import ./pattern { Label, Line, Role }
import ./tube { Tube }
import ./wrap { full_turn }

// Where the marks are round the upright, in order, from its seam to its seam again.
fn mark_rounds(upright: Tube, divisions: Size) -> List<F64> {
  var rounds = List.filled_by(divisions + 1, index => tau * F64(index) / F64(divisions))
  for crossing in upright.ring_crossings() + upright.seam_crossings() {
    if rounds.all(round => (round - crossing).abs() > same_mark) { rounds.push(crossing) }
  }

  rounds.sorted_by(round => round)
}

// One thickness of metal under the upright.
data Layer {
  course: Size,
  panel: Size,
  shift: Int,  // Turns an angle on the boiler into a place on that panel.
  is_overlap: Bool,
}

// The layers that have to be cut along the span between two marks.
fn layers_under(upright: Tube, from: F64, to: F64) -> List<Layer> {
  claim any layer in result { not layer.is_overlap }

  // Any one point of a span might just touch a seam or a ring, so this goes by the mean of three.
  feet = [from, (from + to) / 2.0, to].map(round => upright.foot(round))
  index = course.index_at(upright.courses, feet.sum(foot => foot.x) / 3.0)
  angle = wrap.from_radians(feet.sum(foot => foot.angle) / 3.0)
  under = upright.courses[index]
  under.layers_at(angle.floor_mod(full_turn)).map(((panel, place)) => Layer {
    course: index,
    panel,
    shift: place - angle,
    is_overlap: place >= under.panels[panel].wrap.span,
  })
}

// An unbroken length of the hole's edge in one layer.
data Stretch { layer: Layer, stops: List<(F64, Label)> }

fn Stretch.leads_to(self, next: Stretch) -> Bool {
  @layer == next.layer and @stops[@stops.size - 1].1 == next.stops[0].1
}

fn stretches(upright: Tube, stops: [(F64, Label)]) -> List<Stretch> {
  // Both marks of each span are cut in every layer that's under it, and no other mark is.
  claim every index in 1..stops.size {
    is_span_cut(result, upright, stops[index - 1], stops[index])
  }

  claim keeps_to(result, stops)
  claim every index in 0..stops.size - 1 { is_in_hole(result, stops[index].1) }

  var found = List<Stretch>()
  for index in 1..stops.size {
    (from, to) = (stops[index - 1], stops[index])
    layers = layers_under(upright, from.0, to.0)
    for at, layer in layers {
      invariant every done in layers[..at] {
        is_cut(found, done, from.1) and is_cut(found, done, to.1)
      }

      invariant every done in 0..index - 1 { is_in_hole(found, stops[done].1) }

      add_span(edit found, layer, from, to)
    }
  }

  found
}

// Joins a span to the stretches on either side of it.
fn add_span(edit found: List<Stretch>, layer: Layer, from: (F64, Label), to: (F64, Label)) {
  claim every other: Layer, label: Label {
    is_cut(found, other, label)
      == (is_cut(old found, other, label)
        or (other == layer and (label == from.1 or label == to.1)))
  }

  var stretch = Stretch { layer, stops: [from, to] }
  if found.find_where(other => other.leads_to(stretch)) is some(previous) {
    stretch = found.remove(previous)
    stretch.stops.push(to)
  }

  // The last span may run on past the upright's own seam, into a stretch that began there.
  if found.find_where(other => stretch.leads_to(other)) is some(next) {
    stretch.stops.append(
      found.remove(next).stops[1..].map(((round, label)) => (round + tau, label))
    )
  }

  found.push(stretch)
}

fn Stretch.line(self, upright: Tube) -> Line {
  claim if not @layer.is_overlap { result.role == :hole(upright.index) }
  claim every number: Int {
    if @passes(:mark(number)) { result.has_mark(number) }
  }

  claim every point in result.points {
    point.label is :between or any stop in @stops { point.label == stop.1 }
  }

  panel = upright.courses[@layer.course].panels[@layer.panel]
  points = pattern.follow(@stops, round => {
    foot = upright.foot(round)
    panel.unroll(foot.x, foot.angle + wrap.to_radians(@layer.shift))
  })

  (suffix, role) = if @layer.is_overlap {
    (", in the overlap", Role.overlap_hole(upright.index))
  } else {
    ("", Role.hole(upright.index))
  }

  Line { piece: panel.id, title: "Hole for {upright.name}{suffix}", role, points }
}

pub fn lay_out(upright: Tube, divisions: Size, first_mark: Int) -> Layout {
  claim result.joint.joins(:lower(:upright(upright.index)), :hole(upright.index))

  // The foot and its hole each have every one of the saddle's numbers, and no other.
  claim result.is_numbered_from(first_mark)
  claim every index in 0..result.mark_count {
    any line in result.lines {
      line.role is :lower_edge and line.has_mark(first_mark + index)
    }
  }

  claim every index in 0..result.mark_count {
    any line in result.lines {
      line.role == :hole(upright.index) and line.has_mark(first_mark + index)
    }
  }

  rounds = mark_rounds(upright, divisions)
  mark_count = rounds.size - 1
  stops = List.filled_by(rounds.size, index => {
    (rounds[index], Label.mark(first_mark + index % mark_count))
  })

  points = pattern.follow(stops, round => upright.unroll_foot(round))
  foot = Line { piece: upright.piece(), title: "Foot", role: :lower_edge, points }
  found = stretches(upright, stops)
  holes = found.map(stretch => stretch.line(upright))
  lines = [foot] + holes
  prove every index in 0..mark_count { stops[index].1 == :mark(first_mark + index) }
  prove every index in 0..mark_count { lines[0].has_mark(first_mark + index) }
  prove every index in 0..mark_count { is_in_hole(found, stops[index].1) }
  prove every stop in stops { stop.1.is_within(first_mark, first_mark + mark_count) }
  prove every stretch in found {
    every stop in stretch.stops { stop.1.is_within(first_mark, first_mark + mark_count) }
  } by {
    prove is_cut(found, stretch.layer, stop.1)
  }

  prove every line in holes { line.is_numbered_within(first_mark, first_mark + mark_count) }

  hole_length = holes.filter(line => line.role is :hole(_)).sum(line => line.marked_length())
  meeting = Joint {
    part: upright.part(),
    edges: (:lower(upright.part()), :hole(upright.index)),
    title: "{upright.name} to its hole",
    marks: "{first_mark}-{first_mark + mark_count - 1}",
    lengths: (to_mm(lines[0].marked_length()), to_mm(hole_length)),
    stray: joint.worst_stray(lines),
  }

  Layout { joint: meeting, lines, mark_count }
}
