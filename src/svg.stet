// Full-size templates, one below another in a single drawing whose unit is the millimeter.
import markup
import vectors { Vec2 }
import ./jacket { Jacket }
import ./measure { Mm, Tolerance, to_float, to_mm }
import ./pattern { Line, Piece }

const margin: Mm = 20
const heading_height: Mm = 30
const heading_width: Mm = 400
const largest_number = 8.0
const smallest_number = 1.0  // On a narrow strip.

// A number is within four times its size of its mark, so this keeps it on its own half of a strip.
const room_per_size = 8.0

const scale_caption = "100 mm: check this after printing"

// The size of the drawing, and how far down it each blank begins.
data Page { width: Mm, height: Mm, tops: List<Mm> }

fn page_for(pieces: [Piece]) -> Page {
  // Every blank is on the page, and clear of every other and its heading.
  claim result.tops.size == pieces.size
  claim every index, piece in pieces {
    result.tops[index] >= margin + heading_height * 2
      and result.tops[index] + piece.blank.down < result.height
      and margin + piece.blank.across < result.width
      and every later in index + 1..pieces.size {
        result.tops[index] + piece.blank.down + heading_height < result.tops[later]
      }
  }

  var tops = List<Mm>(), top = margin + heading_height, width = heading_width
  for piece in pieces {
    top += heading_height
    tops.push(top)
    top += piece.blank.down + margin
    width = max(width, piece.blank.across)
  }

  Page { width: width + margin * 2, height: top, tops }
}

pub fn draw(jacket: Jacket) -> Text {
  Page { width, height, tops } = page_for(jacket.pieces)
  var groups = List<Html>()
  for index, piece in jacket.pieces {
    shapes = draw_piece(jacket, piece)
    groups.push("<g transform='translate({margin} {tops[index]})'>\n{shapes}</g>\n")
  }

  drawing: Html = """
    <svg xmlns='http://www.w3.org/2000/svg' width='{width}mm' height='{height}mm'
      viewBox='0 0 {width} {height}' font-family='sans-serif' font-size='8' stroke-width='0.25'>
    <g transform='translate({margin} {margin})'>
    <path d='M0 0v5h100v-5' fill='none' stroke='black'/>
    <text x='105' y='5'>{scale_caption}</text>
    <text y='20'>Seen from outside. Cut the black lines, and scribe the blue.</text>
    </g>
    {groups}</svg>
    """
  "{drawing.text()}\n"
}

// Whether a file is one that `draw` wrote, in this version or an earlier one.
pub fn is_drawing(file: [u8]) -> Bool { file.starts_with("<svg ") and file.contains(scale_caption) }

fn draw_piece(jacket: Jacket, piece: Piece) -> List<Html> {
  heading = "{piece.name}: {piece.blank_size()} mm"
  var shapes = List<Html>()
  if piece.fits(jacket.design.sheet) {
    shapes.push("<text y='-6'>{heading}</text>\n")
  } else {
    shapes.push("<text y='-6' fill='red'>{heading}, TOO LARGE FOR THE SHEET</text>\n")
  }

  for line in piece.lines {
    shapes.push(draw_line(line))
    if line.role.is_seam() { continue }
    shapes.append(draw_marks(line, lines_apart_from(line, piece, jacket.design.tolerance)))
  }

  shapes
}

fn draw_line(line: Line) -> Html {
  points = line.points.map(point => "{point.across},{point.down}").join(" ")
  if line.role is :guide {
    "<polyline points='{points}' fill='none' stroke='blue' stroke-dasharray='6 3'/>\n"
  } else {
    "<polyline points='{points}' fill='none' stroke='black'/>\n"
  }
}

// The other numbered lines, except those that this one runs into, as a hole does an edge.
fn lines_apart_from(line: Line, piece: Piece, tolerance: Tolerance) -> List<List<Vec2<F64>>> {
  piece.lines
    .filter(other => other != line and not other.role.is_seam())
    .filter(other => not ends_on(line, other, tolerance) and not ends_on(other, line, tolerance))
    .map(other => other.vectors())
}

fn ends_on(hole: Line, other: Line, tolerance: Tolerance) -> Bool {
  ends = [hole.points[0], hole.points[hole.points.size - 1]]
  hole.role is :hole(_) | :overlap_hole(_)
    and ends[0] != ends[1]
    and ends.any(end => distance_to_path(end.vector(), other.vectors()) <= to_float(tolerance))
}

fn distance_to_path(at: Vec2<F64>, path: [Vec2<F64>]) -> F64 {
  var nearest = F64.infinity()
  for index in 1..path.size {
    nearest = min(nearest, pattern.distance_to_segment(at, path[index - 1], path[index]))
  }

  nearest
}

// Each tick and number is on the metal that's kept, so that it's still there after cutting. It
// shrinks to stay nearer to its own line than to any of the `others`.
fn draw_marks(line: Line, others: [List<Vec2<F64>>]) -> List<Html> {
  spacing = line.marked_length() / F64(line.measured_points().size - 1)
  full_size = min(spacing / 3.0, largest_number)
  last = line.points.size - 1
  is_closed = line.points[0] == line.points[last]
  var shapes = List<Html>(), previous: Vec2<F64>? = none
  for index, point in line.points {
    :mark(number) = point.label else continue
    if is_closed and index == last { break }

    at = point.vector()
    room = others.map(path => distance_to_path(at, path)).min() else F64.infinity()
    size = min(full_size, max(room / room_per_size, smallest_number))
    before = line.points[if index > 0 { index - 1 } else if is_closed { last - 1 } else { 0 }]
    after = line.points[min(index + 1, last)]
    along = (after.vector() - before.vector()).normalize_or_zero() * size
    inward = along.perpendicular() * if line.role is :lower_edge { -1.0 } else { 1.0 }

    // A number moves in from the end of a line, and further back if it would crowd the last one.
    var center = at + inward * 1.7
    if index == 0 and not is_closed { center += along }
    if index == last { center -= along }
    if previous is some(other) and (center - other).length() < size * 1.8 { center += inward * 1.8 }
    previous = center
    shapes.push(draw_mark(number, at, at + inward * 0.6, center, size))
  }

  shapes
}

fn draw_mark(number: Int, at: Vec2<F64>, tip: Vec2<F64>, center: Vec2<F64>, size: F64) -> Html {
  (x, y) = (to_mm(center.x), to_mm(center.y + size * 0.35))
  """
    <path d='M{to_mm(at.x)} {to_mm(at.y)}L{to_mm(tip.x)} {to_mm(tip.y)}' stroke='blue'/>
    <text x='{x}' y='{y}' font-size='{to_mm(size)}' text-anchor='middle' fill='blue'>{number}</text>

    """
}
