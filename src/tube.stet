// An upright, standing on the boiler. Its foot is the curve where it meets the sections.
//
// `round` is how far round the upright a point is, in radians from its seam. The plan is the view
// from above, with the x and y of shell.stet.
import math { tau }
import vectors { Vec2, vec2 }
import ./course { Course }
import ./design { Design, Part, PieceId }
import ./joint { Layout, Seam }
import ./measure { to_float }
import ./overlap { Outline }
import ./pattern { Line, Point }
import ./shell { Shell }
import ./wrap

// A line that comes no further than this into a circle only touches it, since rounding could
// account for the rest. It's in millimeters.
const touching = 1e-7

// Why a part can't be made as it's drawn.
pub table Flaw     | message: Str {
  past_the_end     | "runs past the end of the boiler"
  overhangs        | "overhangs the side of the boiler"
  too_short        | "is too short to clear the slope that it stands on"
  overlap_too_long | "has no room for so wide an overlap"
}

pub type Tube {
  pub readonly index: Size,
  pub readonly name: Text,
  pub readonly courses: List<Course>,  // Those that it stands on, from front to rear.
  pub readonly top: F64,
  center: Vec2<F64>,
  radius: F64,
  seam_angle: F64,
  lap_angle: F64,
}

// Fails with a Flaw if the upright doesn't stand wholly on the boiler.
pub fn Tube.new(design: Design, index: Size, all_courses: [Course]) -> Tube {
  claim if succeeds {
    result.index == index and design.uprights[index].is_between_ends(design.length())
  }

  upright = design.uprights[index]
  if not upright.is_between_ends(design.length()) { fail Flaw.past_the_end }

  center = vec2(to_float(upright.position), to_float(upright.offset))
  radius = to_float(upright.diameter) / 2.0
  courses = all_courses.filter(
    under => under.shell.rear > center.x - radius and under.shell.front < center.x + radius
  )
  tube = Tube {
    index,
    name: design.name_of(:upright(index)),
    top: courses[course.index_at(courses, center.x)].shell.top_at(center.x)
      + to_float(upright.height),
    courses,
    center,
    radius,
    seam_angle: wrap.to_radians(wrap.from_bearing(upright.seam)),
    lap_angle: to_float(design.made_overlap()) / radius,
  }

  if tube.courses.any(under => tube.overhangs(under.shell)) { fail Flaw.overhangs }
  if tube.courses.any(under => tube.is_buried_in(under.shell)) { fail Flaw.too_short }
  if tube.lap_angle >= tau { fail Flaw.overlap_too_long }
  tube
}

pub fn Tube.part(self) -> Part { :upright(@index) }

pub fn Tube.piece(self) -> PieceId { PieceId { part: @part() } }

fn Tube.overhangs(self, shell: Shell) -> Bool {
  center = vec2(@center.x, @center.y.abs())
  if shell.front <= center.x <= shell.rear and center.y >= shell.radius_at(center.x) { return true }

  (front, rear) = line_in_plan(shell, 1.0)
  pattern.distance_to_segment(center, front, rear) <= @radius + touching
}

fn Tube.is_buried_in(self, shell: Shell) -> Bool {
  front = max(shell.front, @center.x - @radius)
  rear = min(shell.rear, @center.x + @radius)
  max(shell.top_at(front), shell.top_at(rear)) >= @top
}

// The panels that have nothing left to cut, since their four corners are in the hole or on its
// edge. A lone panel goes right round, so it has metal left wherever its corners are.
pub fn Tube.panels_in_hole(self) -> List<PieceId> {
  @courses
    .filter(under => under.panels.size > 1)
    .flat_map(under => under.panels.filter_map(panel => {
      is_in_hole =
        @covers(under.shell, panel.wrap.seam) and @covers(under.shell, panel.wrap.seam_line())
      if is_in_hole { panel.id } else { none }
    }))
}

// Whether both ends of the line along a shell at this angle are in the hole, or on its edge.
fn Tube.covers(self, shell: Shell, along: wrap.Angle) -> Bool {
  angle = wrap.to_radians(along)
  (front, rear) = line_in_plan(shell, angle.sin())
  angle.cos() > 0.0 and [front, rear].all(end => (end - @center).length() <= @radius + touching)
}

// The ends of the line along a shell whose angle from the top has this sine.
fn line_in_plan(shell: Shell, sine: F64) -> (Vec2<F64>, Vec2<F64>) {
  (vec2(shell.front, shell.radius * sine), vec2(shell.rear, shell.radius_at(shell.rear) * sine))
}

// A point on the foot. `angle` is from the top of the boiler.
pub data Foot { x: F64, angle: F64, z: F64 }

pub fn Tube.foot(self, round: F64) -> Foot {
  bearing = @seam_angle + round
  plan = @center - vec2(bearing.cos(), bearing.sin()) * @radius
  shell = @courses[course.index_at(@courses, plan.x)].shell
  angle = (plan.y / shell.radius_at(plan.x)).asin()
  Foot { x: plan.x, angle, z: shell.axis_at(plan.x) + shell.radius_at(plan.x) * angle.cos() }
}

// Where a point of the foot lies on the upright's own pattern, whose top edge is straight.
pub fn Tube.unroll_foot(self, round: F64) -> Vec2<F64> {
  vec2(@radius * round, @top - @foot(round).z)
}

// Lays out the straight edges: the top, and the seam, which takes a new mark at its upper end.
pub fn Tube.lay_out_seam(self, foot_mark: Int, top_mark: Int, divisions: Size) -> Layout {
  claim result.joint.joins(:seam_start(@piece()), :seam_end(@piece()))
  claim result.is_numbered_from(top_mark)

  girth = @radius * tau
  top_start = Point(vec2(0.0, 0.0), :mark(top_mark))
  top_end = Point(vec2(girth, 0.0), :mark(top_mark))
  seam = Seam {
    piece: @piece(),
    start: [top_start, Point(@unroll_foot(0.0), :mark(foot_mark))],
    end: [top_end, Point(@unroll_foot(tau), :mark(foot_mark))],
  }

  var layout = seam.lay_out(seam, @overlap_outline(divisions), @name, 1)
  layout.lines.push(Line {
    piece: @piece(),
    title: "Top edge",
    role: :upper_edge,
    points: [top_start, top_end],
  })

  layout
}

// The overlap repeats the start of the foot, so that it too sits down on the boiler.
fn Tube.overlap_outline(self, divisions: Size) -> Outline? {
  if @lap_angle == 0.0 { return none }
  top = [tau, tau + @lap_angle].map(round => Point(vec2(@radius * round, 0.0), :corner))
  foot =
    joint.lap_curve(tau, @lap_angle, divisions, @ring_crossings(), round => @unroll_foot(round))
  Outline { upper: top, lower: foot }
}

// Each `round` at which the foot crosses a straight line in the plan.
fn Tube.crossings(self, start: Vec2<F64>, end: Vec2<F64>) -> List<F64> {
  length = (end - start).length()
  direction = (end - start) * (1.0 / length)
  nearest = (@center - start).dot(direction)
  distance = (@center - start).cross(direction).abs()
  if distance >= @radius - touching { return [] }

  half_chord = (@radius.powi(2) - distance.powi(2)).sqrt()
  [nearest - half_chord, nearest + half_chord]
    .filter(along => 0.0 <= along <= length)
    .map(along => {
      inward = @center - start - direction * along
      (inward.y.atan2(inward.x) - @seam_angle + 2.0 * tau) % tau
    })
}

// Each `round` at which the foot passes from one section to the next.
pub fn Tube.ring_crossings(self) -> List<F64> {
  @courses[1..].flat_map(under => {
    shell = under.shell
    @crossings(vec2(shell.front, -shell.radius), vec2(shell.front, shell.radius))
  })
}

// Each `round` at which the foot crosses a seam, or the edge of an overlap.
pub fn Tube.seam_crossings(self) -> List<F64> {
  var crossings = List<F64>()
  for under in @courses {
    for panel in under.panels {
      for edge in [panel.wrap.seam_line(), panel.wrap.seam_line() + panel.wrap.lap] {
        angle = wrap.to_radians(edge)
        if angle.cos() <= 0.0 { continue }  // It runs underneath the boiler.
        (front, rear) = line_in_plan(under.shell, angle.sin())
        crossings.append(@crossings(front, rear))
      }
    }
  }

  crossings
}
