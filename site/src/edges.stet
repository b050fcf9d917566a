// The shapes of balloons. Each starts at the right and runs clockwise round the origin.
import math { pi, tau }
import ./geometry { Point, nearest_point }

pub type Edge = smooth | scalloped | spiked | jagged | wavy | trembling | ruled | torn

// Each pattern's count of repeats divides this, so that its corners fall on points and stay sharp.
const points_per_ring = 360

// A letterer's oval is a little squarer than an ellipse, whose exponent would be 2.
const squareness = 2.5

pub fn Edge.ring(self, half_width: Int, half_height: Int) -> List<Point> {
  if self is :ruled | :torn { return box(half_width, half_height, is_torn: self == :torn) }
  spots = evenly_spaced(oval(F64(half_width), F64(half_height)))
  size = (F64(half_width) * F64(half_height)).sqrt()
  List.filled_by(points_per_ring, at => {
    before = spots[(at + points_per_ring - 1) % points_per_ring]
    after = spots[(at + 1) % points_per_ring]
    rise = size * @rise(F64(at) / F64(points_per_ring)) / before.distance(after)
    nearest_point(
      spots[at].x + (after.y - before.y) * rise,
      spots[at].y + (before.x - after.x) * rise,
    )
  })
}

// How far the edge stands out from the oval, as a share of its size. `turn` runs from 0 to 1.
fn Edge.rise(self, turn: F64) -> F64 {
  unevenness = 1.0 + 0.3 * (turn * tau * 7.0 + 1.0).sin()
  match self {
    :scalloped => 0.17 * arch(turn * 12.0).pow(0.65)
    :spiked => (0.42 - 0.24 * arch(turn * 2.0)) * unevenness * (1.0 - arch(turn * 18.0))
    :jagged => 0.13 * (2.0 * (turn * 30.0).floor_mod(1.0) - 1.0).abs()
    :wavy => 0.09 * arch(turn * 9.0).powi(2)
    :trembling => 0.03 * arch(turn * 15.0).powi(2) + 0.03 * arch(turn * 24.0).powi(2)
    :smooth | :ruled | :torn => 0.0
  }
}

// This is 0 at each whole number, and 1 halfway between.
fn arch(x: F64) -> F64 { (x * pi).sin().abs() }

fn box(half_width: Int, half_height: Int, is_torn: Bool) -> List<Point> {
  tears = [0, 5, 1, 7, 3, 4, 0, 6, 8, 2, 5, 0, 3, 8, 4, 6, 1, 5, 2]
  bottom = List.filled_by(tears.size, at => Point {
    x: half_width - 2 * half_width * at / (tears.size - 1),
    y: half_height + if is_torn { tears[at] * half_height / 50 } else { 0 },
  })

  bottom + [Point { x: -half_width, y: -half_height }, Point { x: half_width, y: -half_height }]
}

data Spot { x: F64, y: F64 }

fn Spot.distance(self, other: Spot) -> F64 { (other.x - @x).hypot(other.y - @y) }

// The last spot is the same as the first.
fn oval(half_width: F64, half_height: F64) -> List<Spot> {
  List.filled_by(points_per_ring + 1, at => {
    angle = tau * F64(at) / F64(points_per_ring)
    (x, y) = (angle.cos(), angle.sin())
    radius = (x.abs().pow(squareness) + y.abs().pow(squareness)).pow(-1.0 / squareness)
    Spot { x: half_width * radius * x, y: half_height * radius * y }
  })
}

// Without this, scallops and spikes would bunch up at the ends of a wide balloon.
fn evenly_spaced(path: [Spot]) -> List<Spot> {
  lengths = List.filled_by(path.size - 1, at => path[at].distance(path[at + 1]))
  step = lengths.sum() / F64(points_per_ring)
  var spots = List<Spot>(), at = 0, along = 0.0
  for _ in 0..points_per_ring {
    while along > lengths[at] {
      along -= lengths[at]
      at += 1
    }

    (from, to, share) = (path[at], path[at + 1], along / lengths[at])
    spots.push(Spot { x: from.x + (to.x - from.x) * share, y: from.y + (to.y - from.y) * share })
    along += step
  }

  spots
}
