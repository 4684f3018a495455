// Where a circle's arrows run. Each is an arc from one ring to the next, and the least cluttered of
// several is taken.
import math { pi }
import ./grid { Spot }
import ./judge { Crossing }
import ./point { Point }
import ./seabed { Seabed }

// These are from a ring's center. The arrow's head fills the gap at its end.
const start_gap = 30.0
const end_gap = 38.0
const ring_room = 42.0

const body_room = 50.0
const foot_room = 22.0
const arrow_room = 18.0

// Any shorter, and there's little to see but the head.
const min_length = 78.0

// How far an arrow turns from the straight way as it sets off, in degrees. It always bows, so that
// it doesn't lie along a leg or along the one that comes back.
const bows = [30.0, 20.0, 45.0, 60.0, 80.0, 100.0, 120.0, 135.0, 150.0]

const sample_gap = 14.0

// `trail` has points all along the arc, from its start to its end.
pub data Arrow { path: Text, trail: List<Point>, length: F64 }

// An arrow for each two rings that follow each other in a circle.
pub fn lay_out(circles: [List<Crossing>], ground: Seabed) -> Map<(Spot, Spot), Arrow> {
  var laid = Map<(Spot, Spot), Arrow>(), taken = List<Point>()
  for circle in circles {
    for i, crossing in circle {
      ends = (crossing.at, circle[(i + 1) % circle.size].at)
      if laid.has(ends) { continue }
      (from, to) = (point.of(ends.0), point.of(ends.1))
      choices = bows.flat_map(bow => [bow, -bow].map(it => arc(from, to, it.to_radians())))
      best = choices.min_by(it => clutter(it, ends, ground, taken)) else panic("there's no arc")
      taken.extend(best.trail)
      laid[ends] = best
    }
  }

  laid
}

fn arc(from: Point, to: Point, bow: F64) -> Arrow {
  side = if bow > 0.0 { 1.0 } else { -1.0 }
  radius = from.distance_to(to) / (2.0 * bow.abs().sin())
  center = from.moved(from.angle_to(to) + bow - side * pi / 2.0, radius)

  // These are angles round the center, from the first ring.
  first = 2.0 * (start_gap / (2.0 * radius)).asin()
  sweep = 2.0 * bow.abs() - first - 2.0 * (end_gap / (2.0 * radius)).asin()
  steps = max((sweep * radius / sample_gap).ceil().to_int_clamped(), 1)
  trail = List.filled_by(steps + 1, i => {
    center.moved(center.angle_to(from) - side * (first + sweep * F64(i) / F64(steps)), radius)
  })

  (start, end) = (trail[0], trail[steps])
  flags = "{if sweep > pi { 1 } else { 0 }} {if bow > 0.0 { 0 } else { 1 }}"
  path = "M{start.x} {start.y}A{radius} {radius} 0 {flags} {end.x} {end.y}"
  Arrow { path, trail, length: sweep * radius }
}

// Leaving the picture or being cramped is worst, then touching another ring, and so on down.
fn clutter(arrow: Arrow, ends: (Spot, Spot), ground: Seabed, taken: [Point]) -> Int {
  (low, high) = (10.0 - point.margin, point.picture_width(ground.size) - point.named_margin - 10.0)
  if arrow.length < min_length
      or not arrow.trail.all(it => low < it.x < high and low < it.y < high) {
    return Int.max_value()
  }

  others = ground.rings.filter(it => it.at != ends.0 and it.at != ends.1).map(it => point.of(it.at))
  200 * arrow.touches(others, ring_room)
    + 8 * arrow.touches(ground.bodies.map(it => point.of(it.at)), body_room)
    + 8 * arrow.touches(taken, arrow_room)
    + 3 * arrow.touches(ground.feet.map(point.of), foot_room)
    + arrow.trail.size
}

// How many points of the trail come this near to any of the things.
fn Arrow.touches(self, things: [Point], room: F64) -> Int {
  @trail.count(at => things.any(it => (it.x - at.x).abs() < room and at.distance_to(it) < room))
}
