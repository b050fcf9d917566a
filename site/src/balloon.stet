// An outline that's grown round the lettering.
import ./edges { Edge }
import ./enclosing { encloses, is_inside }
import ./geometry { Point, Rect }
import ./lettering { Row }
import ./panel { Panel }
import ./tails { Tail }

// This is more than the half-widths of the boldest pen and the boldest outline together.
pub const clearance = 30

// `air` is the room to leave round the words. A wider panel makes the balloon look smaller.
pub data Shape { edge: Edge, tail: Tail, air: Int = 36, least_panel_width: Int = 1300 }

// `body` is the bounds of the outline without its tail.
pub type Balloon {
  pub readonly rows: List<Row>,
  pub readonly outline: List<Point>,
  pub readonly body: Rect,
  pub readonly panel: Panel,
}
  // The words fit: all of each row's box is inside the outline, and so is a margin round it.
  claim every row in @rows {
    every point: Point {
      if row.box.grown(clearance).holds(point) { is_inside(point, @outline) }
    }
  }

pub fn Balloon.around(rows: [Row], shape: Shape) -> Balloon {
  claim result.rows == rows

  words = bounds(rows.flat_map(row => [row.box.top_left(), row.box.bottom_right()]))
  margin = max(shape.air, clearance)
  var half_width = max(words.width() / 2 + margin, 170)
  var half_height = max(words.height() / 2 + margin, 110)
  loop {
    ring = shape.edge.ring(half_width, half_height)
    body = bounds(ring)
    panel = Panel.around(body, shape.least_panel_width)
    outline = shape.tail.joined_to(ring, body, panel) + [ring[0]]
    if rows.all(row => encloses(outline, row.box.grown(margin))) {
      return Balloon { rows, outline, body, panel }
    }

    step = (half_width + half_height) / 50
    half_width += step
    half_height += step
  }
}

fn bounds(points: [Point]) -> Rect {
  Rect { left: 0, top: 0, right: 0, bottom: 0 }.including(points)
}
