// The grid that everything stands on. A step goes to any of a spot's eight neighbors.

pub const max_columns = 26  // Each column is named by a letter.

pub type Coordinate = Int where 0 <= it < max_columns
pub data Spot { x: Coordinate, y: Coordinate }

// The spot's name on the board, such as "C4". A1 is at the top left.
pub fn Spot.label(self) -> Text { "{column_label(@x)}{@y + 1}" }

pub fn column_label(x: Coordinate) -> Text { "{Char(u8(x) + 'A')}" }

pub fn steps_between(from: Spot, to: Spot) -> Int {
  // It's the fewest steps that get there, if each goes at most one column and one row.
  claim is_within(result, from, to) and not is_within(result - 1, from, to)

  max((to.x - from.x).abs(), (to.y - from.y).abs())
}

spec fn is_within(steps: Int, from: Spot, to: Spot) -> Bool {
  from.x - steps <= to.x <= from.x + steps and from.y - steps <= to.y <= from.y + steps
}

// Whether two different spots share a row, a column or a diagonal.
pub fn are_in_line(from: Spot, to: Spot) -> Bool {
  // One of the eight steps, taken again and again, leads from one to the other.
  spec steps = steps_between(from, to)
  spec is_one_way = any right in -1..=1, below in -1..=1 {
    to.x == from.x + right * steps and to.y == from.y + below * steps
  }

  claim result == (steps > 0 and is_one_way)

  (across, down) = ((to.x - from.x).abs(), (to.y - from.y).abs())
  from != to and (across == 0 or down == 0 or across == down)
}

// Whether a straight line runs from one spot to the other, and passes over `spot` on its way.
pub fn is_between(spot: Spot, from: Spot, to: Spot) -> Bool {
  spec way = heading(from, to)
  spec is_stepped_on = any step in 1..steps_between(from, to) {
    spot.x == from.x + way.0 * step and spot.y == from.y + way.1 * step
  }

  claim result == (are_in_line(from, to) and is_stepped_on)
  claim if result {
    steps_between(from, spot) + steps_between(spot, to) == steps_between(from, to)
  }

  are_in_line(from, spot) and are_in_line(spot, to) and heading(from, spot) == heading(spot, to)
}

fn heading(from: Spot, to: Spot) -> (Int, Int) {
  spec steps = steps_between(from, to)
  claim if are_in_line(from, to) {
    to.x == from.x + result.0 * steps and to.y == from.y + result.1 * steps
  }

  ((to.x - from.x).clamp(-1, 1), (to.y - from.y).clamp(-1, 1))
}

// Every spot of a square grid, in reading order.
pub fn all_spots(size: Int) -> List<Spot> {
  List.filled_by(size * size, i => Spot { x: i % size, y: i / size })
}
