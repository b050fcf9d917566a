// An outline that's grown round the lettering.
import ./edges { Edge }
import ./enclosing { encloses, is_inside }
import ./geometry { Point, Rect }
import ./lettering { Row }
import ./panel { Panel }
import ./tails { Tail }

// This is more than the half-widths of the boldest pen and the boldest outline together.
pub const clearance = 30

// `air` is the room to leave round the words. A wider panel makes the balloon look smaller.
pub data Shape { edge: Edge, tail: Tail, air: Int = 36, least_panel_width: Int = 1080 }

// `body` is the bounds of the outline without its tail. A large balloon is shown small, so its
// outline is drawn thicker by `extra_weight`.
pub type Balloon {
  pub readonly rows: List<Row>,
  pub readonly outline: List<Point>,
  pub readonly body: Rect,
  pub readonly panel: Panel,
  pub readonly extra_weight: Int,
}
  // The words fit: all of each row's box is inside the outline, and so is a margin round it.
  claim every row in @rows {
    every point: Point {
      if is_near(point, row.box, clearance + @extra_weight) { is_inside(point, @outline) }
    }
  }

spec fn is_near(point: Point, box: Rect, margin: Int) -> Bool {
  box.left - margin <= point.x <= box.right + margin
    and box.top - margin <= point.y <= box.bottom + margin
}

pub fn Balloon.around(rows: [Row], shape: Shape) -> Balloon {
  claim result.rows == rows

  words = bounds(rows.flat_map(row => [row.box.top_left(), row.box.bottom_right()]))
  extra_weight = max((words.width() + words.height() - 1200) / 200, 0)
  margin = max(shape.air, clearance) + extra_weight
  var half_width = max(words.width() / 2 + margin, 200)
  var half_height = max(words.height() / 2 + margin, 135)
  loop {
    ring = shape.edge.ring(half_width, half_height)
    body = bounds(ring)
    panel = Panel.around(body, shape.least_panel_width)
    outline = shape.tail.joined_to(ring, body, panel) + [ring[0]]
    if rows.all(row => encloses(outline, row.box.grown(margin))) {
      return Balloon { rows, outline, body, panel, extra_weight }
    }

    step = (half_width + half_height) / 50
    half_width += step
    half_height += step
  }
}

fn bounds(points: [Point]) -> Rect {
  Rect { left: 0, top: 0, right: 0, bottom: 0 }.including(points)
}
