import ./enclosing { encloses }
import ./geometry { Rect }

test "every edge leaves the middle of its oval clear" {
  edge = Edge.all[each(0..Edge.all.size)]
  (width, height) = each((100, 100), (3000, 150), (150, 3000))
  ring = edge.ring(width, height)
  middle = Rect { left: -width / 2, top: -height / 2, right: width / 2, bottom: height / 2 }
  expect encloses(ring + [ring[0]], middle)
}

test "a smooth ring runs clockwise from the right" {
  ring = Edge.smooth.ring(400, 200)
  expect [ring[0], ring[90], ring[180]]
    == [Point { x: 400, y: 0 }, Point { x: 0, y: 200 }, Point { x: -400, y: 0 }]
}

test "no two edges are alike" {
  expect Set.of(Edge.all.map(edge => edge.ring(400, 200))).size == Edge.all.size
}
