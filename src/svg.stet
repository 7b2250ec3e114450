// Full-size templates, one below another in a single drawing whose unit is the millimeter.
import markup
import ./jacket { Jacket }
import ./measure { Mm, to_mm }
import ./numbering { Mark }
import ./pattern { Line }
import ./piece { Piece }

const margin: Mm = 20
const heading_height: Mm = 30
const heading_width: Mm = 400
const scale_caption = "100 mm: check this after printing"

// The size of the drawing, and how far down it each blank begins.
data Page { width: Mm, height: Mm, tops: List<Mm> }

fn page_for(pieces: [Piece]) -> Page {
  // Every blank is on the page, and clear of every other and its heading.
  claim result.tops.size == pieces.size
  claim every index, piece in pieces {
    result.tops[index] >= margin + heading_height * 2
      and result.tops[index] + piece.blank.down < result.height
      and margin + piece.blank.across < result.width
      and every later in index + 1..pieces.size {
        result.tops[index] + piece.blank.down + heading_height < result.tops[later]
      }
  }

  var tops = List<Mm>(), top = margin + heading_height, width = heading_width
  for piece in pieces {
    top += heading_height
    tops.push(top)
    top += piece.blank.down + margin
    width = max(width, piece.blank.across)
  }

  Page { width: width + margin * 2, height: top, tops }
}

pub fn draw(jacket: Jacket) -> Text {
  Page { width, height, tops } = page_for(jacket.pieces)
  var groups = List<Html>()
  for index, piece in jacket.pieces {
    shapes = draw_piece(jacket, piece)
    groups.push("<g transform='translate({margin} {tops[index]})'>\n{shapes}</g>\n")
  }

  drawing: Html = """
    <svg xmlns='http://www.w3.org/2000/svg' width='{width}mm' height='{height}mm'
      viewBox='0 0 {width} {height}' font-family='sans-serif' font-size='8' stroke-width='0.25'>
    <g transform='translate({margin} {margin})'>
    <path d='M0 0v5h100v-5' fill='none' stroke='black'/>
    <text x='105' y='5'>{scale_caption}</text>
    <text y='20'>Seen from outside. Cut the black lines, and scribe the blue.</text>
    </g>
    {groups}</svg>
    """
  "{drawing.text()}\n"
}

// Whether a file is one that `draw` wrote, in this version or an earlier one.
pub fn is_drawing(file: [u8]) -> Bool { file.starts_with("<svg ") and file.contains(scale_caption) }

fn draw_piece(jacket: Jacket, piece: Piece) -> List<Html> {
  heading = "{piece.name}: {piece.blank_size()} mm"
  var shapes = List<Html>()
  if piece.fits(jacket.design.sheet) {
    shapes.push("<text y='-6'>{heading}</text>\n")
  } else {
    shapes.push("<text y='-6' fill='red'>{heading}, TOO LARGE FOR THE SHEET</text>\n")
  }

  marks = numbering.marks_of(piece, jacket.design.tolerance)
  for index, line in piece.lines {
    shapes.push(draw_line(line))
    for mark in marks {
      if mark.line == index { shapes.push(draw_mark(mark)) }
    }
  }

  shapes
}

fn draw_line(line: Line) -> Html {
  points = line.points.map(point => "{point.across},{point.down}").join(" ")
  if line.role is :guide {
    "<polyline points='{points}' fill='none' stroke='blue' stroke-dasharray='6 3'/>\n"
  } else {
    "<polyline points='{points}' fill='none' stroke='black'/>\n"
  }
}

fn draw_mark(mark: Mark) -> Html {
  (at, tip, size) = (mark.at, mark.tip, mark.spot.size)
  (x, y) = (to_mm(mark.spot.middle.x), to_mm(mark.spot.middle.y + size * 0.35))
  number = mark.number
  """
    <path d='M{to_mm(at.x)} {to_mm(at.y)}L{to_mm(tip.x)} {to_mm(tip.y)}' stroke='blue'/>
    <text x='{x}' y='{y}' font-size='{to_mm(size)}' text-anchor='middle' fill='blue'>{number}</text>

    """
}
