// The plane geometry that the drawings share.

pub data Point { x: F64, y: F64 }
pub Point is vector

pub fn point(x: F64, y: F64) -> Point { Point { x, y } }

pub fn Point.toward(self, other: Point, share: F64) -> Point { self + (other - self) * share }

pub fn Point.distance_to(self, other: Point) -> F64 { (other.x - @x).hypot(other.y - @y) }

pub fn Point.mirrored(self) -> Point { point(-@x, @y) }

pub fn mix(from: F64, to: F64, share: F64) -> F64 { from + (to - from) * share }

// Eases from 0, where `value` is `from`, to 1, where it's `to`, and stays level beyond them.
pub fn ramp(value: F64, from: F64, to: F64) -> F64 {
  share = ((value - from) / (to - from)).clamp(0.0, 1.0)
  share * share * (3.0 - 2.0 * share)
}

pub const steps_in_an_arc = 14

// A smooth curve from the first of `guides` to the last, which bends toward each of the others in
// one arc. It's a quadratic B-spline.
pub fn spline(guides: [Point]) -> List<Point> {
  last = guides.size - 1
  var points: List<Point> = [guides[0]]
  for at in 1..last {
    start = points[points.size - 1]
    end = if at + 1 == last { guides[last] } else { guides[at].toward(guides[at + 1], 0.5) }
    for step in 1..=steps_in_an_arc {
      share = F64(step) / F64(steps_in_an_arc)
      points.push(start.toward(guides[at], share).toward(guides[at].toward(end, share), share))
    }
  }

  points
}

// A line through some points, with the distance along it to each one.
pub type Trail { points: List<Point>, distances: List<F64> }

pub fn Trail.new(take points: List<Point>) -> Trail {
  var distances: List<F64> = [0.0]
  for at in 1..points.size {
    distances.push(distances[at - 1] + points[at - 1].distance_to(points[at]))
  }

  Trail { points, distances }
}

pub fn Trail.length(self) -> F64 { @distances[@distances.size - 1] }

// The point this far along. Past either end, the trail goes straight on.
pub fn Trail.at(self, distance: F64) -> Point {
  next = @distances.partition_point(passed => passed < distance).clamp(1, @points.size - 1)
  (from, to) = (@distances[next - 1], @distances[next])
  @points[next - 1].toward(@points[next], (distance - from) / (to - from))
}

test "a trail is measured round its corners" {
  trail = Trail([point(0.0, 0.0), point(4.0, 0.0), point(4.0, 2.0)])
  expect trail.length() == 6.0
  expect trail.at(5.0) == point(4.0, 1.0)
}
