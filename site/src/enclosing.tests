const box = Rect { left: -2, top: -2, right: 2, bottom: 2 }

fn polygon(corners: [(Int, Int)]) -> List<Point> { corners.map(((x, y)) => Point { x, y }) }

const square = polygon([(-5, -5), (5, -5), (5, 5), (-5, 5), (-5, -5)])

expect encloses(square, box)

test "a box that touches the outline, or is beside it or round it, isn't enclosed" {
  expect not encloses(
    square,
    each(box.moved(3, 0), box.moved(-20, 0), box.moved(20, 0), box.grown(9)),
  )
}

test "a notch counts, even if it misses the box's corners" {
  notched = polygon([(-5, -5), (5, -5), (5, 5), (1, 5), (0, 0), (-1, 5), (-5, 5), (-5, -5)])
  expect not encloses(notched, box)
}

test "an outline that isn't closed encloses nothing" {
  expect not encloses(square[..4], box) and not encloses([], box)
}
