// Places in the picture, whose units are the SVG's own.
import ./grid { Coordinate, Spot }

pub const step_length = 60.0

// The sand that's left round the grid, which is room for a body at its edge.
pub const margin = 56.0

// There's more at the top and the left, so that the letters and numbers stand clear of such a body
// and its halo.
pub const named_margin = 92.0

pub data Point { x: F64, y: F64 }

pub fn of(spot: Spot) -> Point {
  Point { x: F64(spot.x) * step_length, y: F64(spot.y) * step_length }
}

pub fn Point.nearest_spot(self) -> Spot? {
  x = try Coordinate.of((@x / step_length).round().to_int_clamped())
  y = try Coordinate.of((@y / step_length).round().to_int_clamped())
  Spot { x, y }
}

pub fn picture_width(size: Int) -> F64 { F64(size - 1) * step_length + named_margin + margin }

pub fn view_box(size: Int) -> Text {
  "{-named_margin} {-named_margin} {picture_width(size)} {picture_width(size)}"
}

pub fn Point.toward(self, other: Point, share: F64) -> Point {
  Point { x: @x + (other.x - @x) * share, y: @y + (other.y - @y) * share }
}

pub fn Point.raised(self, height: F64) -> Point { Point { x: @x, y: @y - height } }

pub fn Point.distance_to(self, other: Point) -> F64 { (other.x - @x).hypot(other.y - @y) }

pub fn Point.angle_to(self, other: Point) -> F64 { (other.y - @y).atan2(other.x - @x) }

pub fn Point.moved(self, angle: F64, distance: F64) -> Point {
  Point { x: @x + angle.cos() * distance, y: @y + angle.sin() * distance }
}

pub fn Point.translation(self) -> Text { "translate({@x} {@y})" }

// An SVG path through the points.
pub fn path(points: [Point]) -> Text { "M" + points.map(it => "{it.x} {it.y}").join("L") }

// The joints of a leg as it's drawn.
pub data Joints { hip: Point, knee: Point, ankle: Point, foot: Point }

pub fn straight_leg(hip: Point, foot: Point) -> Joints {
  Joints { hip, knee: hip.toward(foot, 0.45), ankle: hip.toward(foot, 0.72), foot }
}

// A leg seen from the front, whose foot is `spread` to one side of a body that's `height` above it.
pub fn stilt(spread: F64, height: F64) -> Joints {
  Joints {
    hip: Point { x: 0.0, y: 20.0 - height },
    knee: Point { x: spread * 0.8, y: 55.0 - spread.abs() * 0.7 - height },
    ankle: Point { x: spread, y: -height * 0.35 },
    foot: Point { x: spread * 0.95, y: 0.0 },
  }
}
