// Line drawings in braille, whose characters are two dots wide and four high.
import vectors { Vec2, vec2 }
import extra/tui { Frame, Style }

const blank_braille: u32 = 0x2800
const dot_bits: [[u32; 2]; 4] = [[0x01, 0x08], [0x02, 0x10], [0x04, 0x20], [0x40, 0x80]]

// The part of a drawing to show. As on the screen, y runs down.
pub data Window { center: Vec2<F64>, size: Vec2<F64> }

pub data Pen { style: Style, is_dashed: Bool = false }

data Cell { dots: u32 = 0, letter: Char? = none, style: Style = Style {} }

pub type Plot {
  columns: Size,
  rows: Size,
  center: Vec2<F64>,
  dots_per_unit: F64,
  cells: List<Cell>,
}

// The window is made as large as will fit, in its true proportions.
pub fn Plot.new(columns: Size, rows: Size, window: Window) -> Plot {
  room = vec2(F64(columns * 2), F64(rows * 4)) - vec2(1.0, 1.0)
  dots_per_unit = min(room.x / window.size.x, room.y / window.size.y)
  Plot {
    columns,
    rows,
    center: window.center,
    dots_per_unit,
    cells: List.filled(columns * rows, Cell {}),
  }
}

fn Plot.dot_at(self, point: Vec2<F64>) -> (Int, Int) {
  dot = (point - @center) * @dots_per_unit + vec2(F64(@columns), F64(@rows * 2))
  (whole(dot.x), whole(dot.y))
}

fn whole(dots: F64) -> Int { dots.floor().to_int() else panic("a drawing is finite") }

// A cell has one color, which is that of the last line through it.
pub fn Plot.line(edit self, points: [Vec2<F64>], pen: Pen) {
  for index in 1..points.size {
    ((x, y), (end_x, end_y)) = (@dot_at(points[index - 1]), @dot_at(points[index]))
    steps = max(max((end_x - x).abs(), (end_y - y).abs()), 1)
    for step in 0..=steps {
      if pen.is_dashed and step % 4 >= 2 { continue }
      @dot(part_way(x, end_x, step, steps), part_way(y, end_y, step, steps), pen.style)
    }
  }
}

fn part_way(from: Int, to: Int, step: Int, steps: Int) -> Int {
  from + (2 * (to - from) * step + steps).floor_div(2 * steps)
}

fn Plot.dot(edit self, x: Int, y: Int, style: Style) {
  if not (0 <= x < @columns * 2 and 0 <= y < @rows * 4) { return }
  edit cell = @cells[y / 4 * @columns + x / 2]
  cell.dots |= dot_bits[y % 4][x % 2]
  cell.style = style
}

// Whether a label fits between two lines that are `width` apart.
pub fn Plot.has_room(self, text: Str, width: F64) -> Bool {
  F64((text.size + 2) * 2) <= width * @dots_per_unit
}

// Centers ASCII text on a point, unless it would crowd an earlier label. Draw the lines first.
pub fn Plot.label(edit self, point: Vec2<F64>, text: Str, style: Style) {
  (x, y) = @dot_at(point)
  if not (0 <= x < @columns * 2 and 0 <= y < @rows * 4) or text.size > @columns { return }

  row_start = y / 4 * @columns
  first = (x / 2 - text.size / 2).clamp(0, @columns - text.size)
  around = @cells[row_start + max(first - 2, 0)..row_start + min(first + text.size + 2, @columns)]
  if around.any(cell => cell.letter is not none) { return }
  for index, byte in text.bytes {
    @cells[row_start + first + index] = Cell { letter: Char(byte), style }
  }
}

pub fn Plot.paint(self, edit frame: Frame) {
  for index, cell in @cells {
    if cell.dots == 0 and cell.letter is none { continue }
    glyph =
      cell.letter else (Char.of(blank_braille + cell.dots) else panic("a cell has eight dots"))
    frame.put(index % @columns, index / @columns, "{glyph}", cell.style)
  }
}

test "a drawing keeps its proportions, and labels don't crowd each other" {
  var plot = Plot(8, 2, Window { center: vec2(5.0, 5.0), size: vec2(10.0, 10.0) })
  plot.line([vec2(0.0, 0.0), vec2(0.0, 10.0), vec2(90.0, 10.0)], Pen { style: Style {} })
  plot.label(vec2(10.0, 0.0), "12", Style {})
  plot.label(vec2(0.0, 0.0), "3", Style {})
  var frame = Frame.new((8, 2))
  plot.paint(edit frame)
  expect frame.text().lines().map(line => line.trim_end()) == ["  ⡇ 12", "  ⣇⣀⣀⣀⣀⣀"]
}
