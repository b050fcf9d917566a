// Tails, which are spliced into a balloon's ring so that the two make one outline.
import ./geometry { Point, Rect, nearest_point }
import ./panel { Panel }

pub type Tail = absent | pointed | to_border | squink | lightning | bubbles

// Where each tail ends, among the scenery.
pub fn Tail.tip(self, panel: Panel) -> Point {
  match self {
    :to_border => panel.spot(400, 268)
    :squink => panel.spot(296, 256)
    :lightning => panel.spot(292, 278)
    :absent | :pointed | :bubbles => panel.spot(142, 262)
  }
}

pub fn Tail.joined_to(self, ring: [Point], body: Rect, panel: Panel) -> List<Point> {
  if self is :absent | :bubbles { return ring }
  tip = @tip(panel)
  root = tip.x.sign() * body.width() / (if self == :to_border { 5 } else { 20 })
  half_base = min(panel.scaled(15), body.width() / 9)

  // The ring passes along the bottom first, from right to left.
  var first =
    ring.find_where(point => point.x <= root + half_base) else panic("the root is off the ring")
  last =
    ring.find_where(point => point.x <= root - half_base) else panic("the root is off the ring")

  // Starting from the point of a tooth keeps the tail from doubling back over it.
  while first > 0 and ring[first - 1].y > ring[first].y { first -= 1 }

  (from, to) = (ring[first], ring[last])
  sides = match self {
    :lightning => bolt(from, tip, to)
    :to_border => sweep(from, panel.spot(400, 260)) + sweep(to, tip).reversed()
    else => sweep(from, tip) + sweep(to, tip).reversed()
  }

  ring[..first] + sides + ring[last + 1..]
}

// A curve that drops from the balloon and then bends toward the tip.
fn sweep(from: Point, tip: Point) -> List<Point> {
  steps = 12
  List.filled_by(steps + 1, at => {
    t = F64(at) / F64(steps)
    bend = 0.45 * t * (1.0 - t)
    part_way(from, tip, t - bend, t + bend)
  })
}

fn bolt(from: Point, tip: Point, to: Point) -> List<Point> {
  [
    from,
    part_way(from, tip, 0.62, 0.42),
    part_way(from, tip, 0.38, 0.54),
    tip,
    part_way(to, tip, 0.36, 0.62),
    part_way(to, tip, 0.5, 0.44),
    to,
  ]
}

pub fn part_way(from: Point, to: Point, across: F64, down: F64) -> Point {
  nearest_point(F64(from.x) + F64(to.x - from.x) * across, F64(from.y) + F64(to.y - from.y) * down)
}
