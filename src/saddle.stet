// A saddle is where an upright's foot meets the hole that's cut for it.
//
// There's a mark wherever the foot crosses a ring, a seam or the edge of an overlap. So each span
// from one mark to the next is wholly on a sheet or wholly off it, and no curve has to be clipped.
import math { tau }
import ./joint { Joint, Layout }
import ./measure { to_mm }
import ./panel
import ./pattern { Label, Line, Role }
import ./tube { Tube }
import ./wrap { full_turn }

// Two marks that are closer than this, in radians, differ only by rounding.
const same_mark = 1e-9

// Where the marks are round the upright, in order, from its seam to its seam again.
fn mark_rounds(upright: Tube, divisions: Size) -> List<F64> {
  var rounds = List.filled_by(divisions + 1, index => tau * F64(index) / F64(divisions))
  for crossing in upright.ring_crossings() + upright.seam_crossings() {
    if rounds.all(round => (round - crossing).abs() > same_mark) { rounds.push(crossing) }
  }

  rounds.sorted_by(round => round)
}

// One thickness of metal under the upright.
data Layer {
  panel: Size,
  shift: Int,  // Turns an angle on the boiler into a place on that panel.
  is_overlap: Bool,
}

// The layers that have to be cut along the span between two marks.
fn layers_under(upright: Tube, from: F64, to: F64) -> List<Layer> {
  // Any one point of a span might just touch a seam or a ring, so this goes by the mean of three.
  feet = [from, (from + to) / 2.0, to].map(round => upright.foot(round))
  index = panel.index_at(upright.panels, feet.sum(foot => foot.x) / 3.0)
  angle = wrap.from_radians(feet.sum(foot => foot.angle) / 3.0)
  places = upright.panels[index].wrap.layers_at(angle.floor_mod(full_turn))
  places.map(place => Layer { panel: index, shift: place - angle, is_overlap: place >= full_turn })
}

// An unbroken length of the hole's edge in one layer.
data Stretch { layer: Layer, stops: List<(F64, Label)> }

fn Stretch.leads_to(self, next: Stretch) -> Bool {
  @layer == next.layer and @stops[@stops.size - 1].1 == next.stops[0].1
}

fn stretches(upright: Tube, stops: [(F64, Label)]) -> List<Stretch> {
  var found = List<Stretch>()
  for index in 1..stops.size {
    for layer in layers_under(upright, stops[index - 1].0, stops[index].0) {
      var stretch = Stretch { layer, stops: [stops[index - 1], stops[index]] }
      if found.find_where(other => other.leads_to(stretch)) is some(previous) {
        stretch = found.remove(previous)
        stretch.stops.push(stops[index])
      }

      // The last span may run on past the upright's own seam, into a stretch that began there.
      if found.find_where(other => stretch.leads_to(other)) is some(next) {
        for (round, label) in found.remove(next).stops[1..] {
          stretch.stops.push((round + tau, label))
        }
      }

      found.push(stretch)
    }
  }

  found
}

fn Stretch.line(self, upright: Tube) -> Line {
  sheet = upright.panels[@layer.panel]
  points = pattern.follow(@stops, round => {
    foot = upright.foot(round)
    sheet.unroll(foot.x, foot.angle + wrap.to_radians(@layer.shift))
  })

  (suffix, role) = if @layer.is_overlap {
    (", in the overlap", Role.overlap_hole(upright.index))
  } else {
    ("", Role.hole(upright.index))
  }

  Line { part: sheet.part, title: "Hole for {upright.name}{suffix}", role, points }
}

pub fn lay_out(upright: Tube, divisions: Size, first_mark: Int) -> Layout {
  claim result.joint.joins(:lower(:upright(upright.index)), :hole(upright.index))

  rounds = mark_rounds(upright, divisions)
  mark_count = rounds.size - 1
  stops = List.filled_by(rounds.size, index => {
    (rounds[index], Label.mark(first_mark + index % mark_count))
  })

  points = pattern.follow(stops, round => upright.unroll_foot(round))
  var lines: List<Line> = [Line { part: upright.part(), title: "Foot", role: :lower_edge, points }]
  var hole_length = 0.0
  for stretch in stretches(upright, stops) {
    line = stretch.line(upright)
    if not stretch.layer.is_overlap { hole_length += line.marked_length() }
    lines.push(line)
  }

  meeting = Joint {
    part: upright.part(),
    edges: (:lower(upright.part()), :hole(upright.index)),
    title: "{upright.name} to its hole",
    marks: "{first_mark}-{first_mark + mark_count - 1}",
    lengths: (to_mm(lines[0].marked_length()), to_mm(hole_length)),
    stray: joint.worst_stray(lines),
  }

  Layout { joint: meeting, lines, mark_count }
}
