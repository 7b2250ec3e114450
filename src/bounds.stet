// Upright rectangles on a pattern, and a quick way to find those that are near another.
import vectors { Vec2, vec2 }

const group_size = 32

pub data Bounds { low: Vec2<F64>, high: Vec2<F64> }

pub fn around(middle: Vec2<F64>, half: Vec2<F64>) -> Bounds {
  Bounds { low: middle - half, high: middle + half }
}

pub fn square(middle: Vec2<F64>, half: F64) -> Bounds { around(middle, vec2(half, half)) }

pub fn between(one: Vec2<F64>, other: Vec2<F64>) -> Bounds {
  Bounds { low: one.min(other), high: one.max(other) }
}

pub fn Bounds.overlaps(self, other: Bounds) -> Bool {
  @low.x <= other.high.x
    and other.low.x <= @high.x
    and @low.y <= other.high.y
    and other.low.y <= @high.y
}

pub fn Bounds.is_crossed_by(self, start: Vec2<F64>, end: Vec2<F64>) -> Bool {
  (middle, half, along) = (@low.mix(@high, 0.5), (@high - @low) * 0.5, end - start)
  @overlaps(between(start, end))
    and (middle - start).cross(along).abs() <= half.dot(along.perpendicular().abs())
}

// It's quick if neighbors in the list are neighbors on the pattern, as they are along a line.
pub type Index { items: List<Bounds>, groups: List<Bounds> }

pub fn Index.new(take items: List<Bounds>) -> Index {
  var groups = List<Bounds>()
  for group in items.chunks(group_size) {
    var all = group[0]
    for item in group {
      all = Bounds { low: all.low.min(item.low), high: all.high.max(item.high) }
    }

    groups.push(all)
  }

  Index { items, groups }
}

// The positions of the items that overlap `area`, in order.
pub fn Index.find(self, area: Bounds) -> List<Size> {
  var found = List<Size>()
  for group, all in @groups {
    if not all.overlaps(area) { continue }
    for at in group * group_size..min((group + 1) * group_size, @items.size) {
      if @items[at].overlaps(area) { found.push(at) }
    }
  }

  found
}

test "an index finds just what a look at every item would" (spots: List<(i8, i8, u8)>, copies: u8) {
  squares = spots.map(((x, y, half)) => square(vec2(F64(x), F64(y)), F64(half % 16)))
  items = squares.flat_map(item => List.filled(1 + copies % 20, item))
  index = Index(items)
  for area in squares {
    expect index.find(area)
      == List.filled_by(items.size, at => at).filter(at => items[at].overlaps(area))
  }
}

test "a slanting line crosses a square only if it comes inside the corner" {
  unit = square(vec2(0.0, 0.0), 1.0)
  expect unit.is_crossed_by(vec2(-3.0, 4.9), vec2(4.9, -3.0))
  expect not unit.is_crossed_by(vec2(-3.0, 5.1), vec2(5.1, -3.0))
  expect not unit.is_crossed_by(vec2(1.1, 0.0), vec2(5.0, 0.0))
}
