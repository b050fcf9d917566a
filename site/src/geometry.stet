// Everything is drawn in whole units, with y running down. A capital letter is 100 units tall.
pub data Point { x: Int, y: Int }

pub fn nearest_point(x: F64, y: F64) -> Point {
  Point { x: x.round().to_int_clamped(), y: y.round().to_int_clamped() }
}

pub data Rect { left: Int, top: Int, right: Int, bottom: Int }

pub fn Rect.width(self) -> Int { @right - @left }
pub fn Rect.height(self) -> Int { @bottom - @top }

pub fn Rect.top_left(self) -> Point { Point { x: @left, y: @top } }
pub fn Rect.bottom_right(self) -> Point { Point { x: @right, y: @bottom } }

pub fn Rect.moved(self, x: Int, y: Int) -> Rect {
  Rect { left: @left + x, top: @top + y, right: @right + x, bottom: @bottom + y }
}

pub fn Rect.holds(self, point: Point) -> Bool {
  @left <= point.x <= @right and @top <= point.y <= @bottom
}

pub fn Rect.grown(self, margin: Int) -> Rect {
  Rect {
    left: @left - margin,
    top: @top - margin,
    right: @right + margin,
    bottom: @bottom + margin,
  }
}

// Stretches the rectangle just enough to hold these points too.
pub fn Rect.including(self, points: [Point]) -> Rect {
  claim every point in points { result.holds(point) }
  claim result.left <= @left
    and result.top <= @top
    and result.right >= @right
    and result.bottom >= @bottom

  var rect = self
  for point in points {
    rect = Rect {
      left: min(rect.left, point.x),
      top: min(rect.top, point.y),
      right: max(rect.right, point.x),
      bottom: max(rect.bottom, point.y),
    }
  }

  rect
}
