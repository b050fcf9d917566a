// Decides whether an outline goes all the way round a box. An outline is a polygon, whose last
// point is the same as its first.
import ./geometry { Point, Rect }

// The textbook rule: a point is inside if a ray from it crosses the outline an odd number of times.
pub spec fn is_inside(point: Point, outline: [Point]) -> Bool {
  outline.size > 0
    and outline[0] == outline[outline.size - 1]
    and has_odd_crossings(point, outline, outline.size - 1)
}

spec fn has_odd_crossings(point: Point, outline: [Point], edges: Int) -> Bool {
  if edges <= 0 or edges >= outline.size { return false }
  has_odd_crossings(point, outline, edges - 1) != crosses(point, outline[edges - 1], outline[edges])
}

// Whether the edge from a to b crosses the ray that runs to the right from the point.
spec fn crosses(point: Point, a: Point, b: Point) -> Bool {
  side = (a.x - point.x) * (b.y - point.y) + (b.x - point.x) * (point.y - a.y)
  (a.y <= point.y < b.y and side > 0) or (b.y <= point.y < a.y and side < 0)
}

pub fn encloses(outline: [Point], box: Rect) -> Bool {
  claim if result {
    every point: Point {
      if box.holds(point) { is_inside(point, outline) }
    }
  }

  if outline.is_empty() or outline[0] != outline[outline.size - 1] { return false }
  var is_odd = false
  for at in 1..outline.size {
    // A point's ray and the one along the box's top can disagree only while the outline is between
    // them.
    invariant every point: Point {
      if box.holds(point) {
        (has_odd_crossings(point, outline, at - 1) == is_odd)
          == (is_between_rays(outline[0], point, box)
            == is_between_rays(outline[at - 1], point, box))
      }
    }

    (a, b) = (outline[at - 1], outline[at])
    if not stays_clear(a, b, box) { return false }
    if a.x > box.right and (a.y <= box.top) != (b.y <= box.top) { is_odd = not is_odd }
  }

  is_odd
}

fn stays_clear(a: Point, b: Point, box: Rect) -> Bool {
  max(a.x, b.x) < box.left
    or min(a.x, b.x) > box.right
    or max(a.y, b.y) < box.top
    or min(a.y, b.y) > box.bottom
}

spec fn is_between_rays(corner: Point, point: Point, box: Rect) -> Bool {
  corner.x > box.right and box.top < corner.y <= point.y
}
