// The two pictures on the screen: the boiler from its left side, and one piece laid flat.
import math { pi, tau }
import vectors { Vec2, vec2 }
import extra/tui { Frame, Style }
import ./course { Course }
import ./design { Design, Part }
import ./measure { to_float }
import ./pattern { Role }
import ./piece { Piece }
import ./plot { Pen, Plot, Window }
import ./tube { Tube }
import ./wrap

const foot_steps = 48
const max_zoom = 64.0

const plain_pen = Pen { style: Style {} }
const selected_pen = Pen { style: Style { color: :cyan, bold: true } }
const flawed_pen = Pen { style: Style { color: :red } }
const seam_style = Style { color: :yellow }
const mark_style = Style { color: :green }

table pen_for(role: Role) -> Pen {
  :upper_edge or :lower_edge                  => selected_pen
  :seam_edge or :far_seam_edge or :overlap(_) => selected_pen
  :hole(_) or :overlap_hole(_)                => Pen { style: Style { color: :magenta } }
  :guide                                      => Pen { style: seam_style, is_dashed: true }
}

data Stroke { points: List<Vec2<F64>>, pen: Pen }

// One part in side view.
data Sketch { part: Part, strokes: List<Stroke>, middle: Vec2<F64>, width: F64 }

fn side(x: F64, z: F64) -> Vec2<F64> { vec2(x, -z) }

fn section_sketch(section: Course, pen: Pen) -> Sketch {
  (top, bottom) = (line_along(section, 0.0), line_along(section, pi))
  seams = section.panels.map(panel => Stroke {
    points: line_along(section, wrap.to_radians(panel.wrap.seam)),
    pen: Pen { style: seam_style, is_dashed: 0 < panel.wrap.seam < wrap.full_turn / 2 },
  })

  Sketch {
    part: section.part,
    strokes: [Stroke { points: [top[0], top[1], bottom[1], bottom[0], top[0]], pen }] + seams,
    middle: top[0].mix(bottom[1], 0.5),
    width: section.shell.length(),
  }
}

fn line_along(section: Course, angle: F64) -> List<Vec2<F64>> {
  shell = section.shell
  [shell.front, shell.rear].map(x => side(x, shell.axis_at(x) + shell.radius_at(x) * angle.cos()))
}

fn upright_sketch(design: Design, index: Size, courses: [Course], pen: Pen) -> Sketch {
  standing = Tube(design, index, courses) catch _ { return flawed_sketch(design, index, courses) }
  bearing = design.uprights[index].seam
  to_front = -wrap.to_radians(wrap.from_bearing(bearing))
  foot = List.filled_by(foot_steps + 1, step => {
    point = standing.foot(to_front + tau * F64(step) / F64(foot_steps))
    side(point.x, point.z)
  })

  (front, rear, seam) = (foot[0], foot[foot_steps / 2], standing.foot(0.0))
  Sketch {
    part: standing.part(),
    strokes: [
      Stroke {
        points: [front, side(front.x, standing.top), side(rear.x, standing.top), rear],
        pen,
      },
      Stroke { points: foot, pen },
      Stroke {
        points: [side(seam.x, seam.z), side(seam.x, standing.top)],
        pen: Pen { style: seam_style, is_dashed: bearing > 180 },
      },
    ],
    middle: front.mix(side(rear.x, standing.top), 0.5),
    width: rear.x - front.x,
  }
}

// An upright that can't stand has no foot, so it's a box at the height of the nearest top line.
fn flawed_sketch(design: Design, index: Size, courses: [Course]) -> Sketch {
  upright = design.uprights[index]
  (x, radius) = (to_float(upright.position), to_float(upright.diameter) / 2.0)
  shell = courses[course.index_at(courses, x)].shell
  base = shell.top_at(min(x, shell.rear))
  (a, b) = (side(x - radius, base), side(x + radius, base + to_float(upright.height)))
  box = Stroke { points: [a, vec2(a.x, b.y), b, vec2(b.x, a.y), a], pen: flawed_pen }
  Sketch { part: :upright(index), strokes: [box], middle: a.mix(b, 0.5), width: b.x - a.x }
}

pub fn side_view(edit frame: Frame, design: Design, selected: Part) {
  courses = course.courses_of(design)

  // The selected part comes last, so that its lines are on top.
  sketchs = design.parts().sorted_by(part => part == selected).map(part => {
    pen = if part == selected { selected_pen } else { plain_pen }
    match part {
      :section(index) => section_sketch(courses[index], pen)
      :upright(index) => upright_sketch(design, index, courses, pen)
    }
  })

  strokes = sketchs.flat_map(sketch => sketch.strokes)
  var low = Vec2.zero<F64>(), high = Vec2.zero<F64>()
  for point in strokes.flat_map(stroke => stroke.points) {
    (low, high) = (low.min(point), high.max(point))
  }

  var picture =
    Plot(frame.columns, frame.rows, Window { center: low.mix(high, 0.5), size: high - low })
  for stroke in strokes { picture.line(stroke.points, stroke.pen) }
  for sketch in reverse sketchs {
    style = if sketch.part == selected { selected_pen.style } else { Style { dim: true } }
    name = design.name_of(sketch.part)
    if picture.has_room(name, sketch.width) { picture.label(sketch.middle, name, style) }
  }

  picture.paint(edit frame)
}

// How closely a pattern is looked at, and where, as a fraction of its blank.
pub data Lens { zoom: F64 = 1.0, focus: Vec2<F64> = vec2(0.5, 0.5) }

pub fn Lens.magnify(edit self, factor: F64) {
  @zoom = (@zoom * factor).clamp(1.0, max_zoom)
  @pan(0.0, 0.0)
}

// Moves by quarters of the view, and stops at the edges of the blank.
pub fn Lens.pan(edit self, right: F64, down: F64) {
  margin = 0.5 / @zoom
  @focus = (@focus + vec2(right, down) * (0.25 / @zoom)).map(at => at.clamp(margin, 1.0 - margin))
}

pub fn flat_view(edit frame: Frame, piece: Piece, lens: Lens, shows_marks: Bool) {
  size = vec2(to_float(piece.blank.across), to_float(piece.blank.down))
  window = Window { center: size.times(lens.focus), size: size * (1.0 / lens.zoom) }
  var picture = Plot(frame.columns, frame.rows, window)
  for line in piece.lines { picture.line(line.vectors(), pen_for(line.role)) }

  if shows_marks {
    for point in piece.lines.flat_map(line => line.points) {
      if point.label is :mark(number) { picture.label(point.vector(), "{number}", mark_style) }
    }
  }

  picture.paint(edit frame)
}
