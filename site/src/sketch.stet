// An answer as its maker draws it, and the rules that the drawing has to keep.
import json { Json }
import ./grid { Spot }
import ./repeats { first_repeat, is_repeated }
import ./seabed { Crab, Leg }
import ./titles

pub const min_size = 7
pub const max_size = 12
pub const max_legs = 6
pub const min_reach = 2
pub const max_reach = 7

pub data Stand { crab: Crab, at: Spot }

pub fn Stand.leg_to(self, foot: Spot) -> Leg { Leg { crab: @crab, hip: @at, foot } }

// A ring fits at a body's corner, but would be hidden at its side. The generator goes by this too,
// so a change here changes the crabs that wild addresses lead to.
pub fn Stand.hides(self, ring: Spot) -> Bool {
  (ring.x - @at.x).abs() + (ring.y - @at.y).abs() == 1
}

// `stands` begins with the tallest crab. The lists and the rings' colors aren't kept, since they
// follow from the rest. A sketch may break the rules, and a Draft is one that doesn't.
pub data Sketch {
  size: Int = 9,
  stands: List<Stand> = [],
  legs: List<Leg> = [],
  rings: List<Spot> = [],
  title: Text = "",
}

pub Sketch is Json

pub spec fn Sketch.is_lawful(self) -> Bool {
  spots = @solid_spots() + @rings
  7 <= @size <= 12
    and (@title == "" or (titles.is_title(@title) and @title.char_count() <= 20))
    and (every spot in spots { spot.x < @size and spot.y < @size })
    and spots.all_distinct(spot => spot)
    and @stands.all_distinct(it => it.crab)
    and @has_sound_legs()
    and @has_clear_paths()
    and @has_room_round_bodies()
    and every ring in @rings { are_crossed(@legs, ring) }
}

// Where the bodies and the feet are.
spec fn Sketch.solid_spots(self) -> [Spot] { @stands.map(it => it.at) + @legs.map(leg => leg.foot) }

spec fn Sketch.has_sound_legs(self) -> Bool {
  (every crab: Crab { @legs.count(leg => leg.crab == crab) <= 6 }) and every leg in @legs {
    @stands.has(Stand { crab: leg.crab, at: leg.hip })
      and grid.are_in_line(leg.hip, leg.foot)
      and 2 <= leg.reach() <= 7
  }
}

spec fn Sketch.has_clear_paths(self) -> Bool {
  every leg in @legs, spot in @solid_spots() { not leg.passes(spot) }
}

spec fn Sketch.has_room_round_bodies(self) -> Bool {
  every stand in @stands {
    (every spot in @solid_spots() { grid.steps_between(stand.at, spot) != 1 })
      and every ring in @rings { not is_at_side(ring, stand.at) }
  }
}

pub spec fn are_crossed(legs: [Leg], at: Spot) -> Bool {
  any one in legs, other in legs {
    one.crab != other.crab and one.passes(at) and other.passes(at)
  }
}

spec fn is_at_side(spot: Spot, body: Spot) -> Bool {
  grid.steps_between(body, spot) == 1 and (spot.x == body.x or spot.y == body.y)
}

// A rule that a sketch breaks.
pub type Fault =
  | wrong_size
  | wrong_title(characters: Int)
  | off_grid(Spot)
  | shared_spot(Spot)
  | two_bodies(Crab)
  | no_body(Leg)
  | not_in_line(Leg)
  | wrong_reach(Leg)
  | too_many_legs(Crab)
  | blocked(Leg, by: Spot)
  | crowded(Stand, by: Spot)
  | ring_at_side(Stand, ring: Spot)
  | no_crossing(ring: Spot)

spec fn Fault.is_true_of(self, drawn: Sketch) -> Bool {
  solid = drawn.solid_spots()
  match self {
    :wrong_size => drawn.size < 7 or drawn.size > 12
    :wrong_title(characters) =>
      characters == drawn.title.char_count() and characters > 0 and not titles.is_title(drawn.title)
    :off_grid(at) => (solid + drawn.rings).has(at) and (at.x >= drawn.size or at.y >= drawn.size)
    :shared_spot(at) => is_repeated(at, solid + drawn.rings)
    :two_bodies(crab) => is_repeated(crab, drawn.stands.map(it => it.crab))
    :no_body(leg) =>
      drawn.legs.has(leg) and not drawn.stands.has(Stand { crab: leg.crab, at: leg.hip })
    :not_in_line(leg) => drawn.legs.has(leg) and not grid.are_in_line(leg.hip, leg.foot)
    :wrong_reach(leg) => drawn.legs.has(leg) and (leg.reach() < 2 or leg.reach() > 7)
    :too_many_legs(crab) => drawn.legs.count(leg => leg.crab == crab) > 6
    :blocked(leg, by) => drawn.legs.has(leg) and solid.has(by) and leg.passes(by)
    :crowded(stand, by) =>
      drawn.stands.has(stand) and solid.has(by) and grid.steps_between(stand.at, by) == 1
    :ring_at_side(stand, ring) =>
      drawn.stands.has(stand) and drawn.rings.has(ring) and is_at_side(ring, stand.at)
    :no_crossing(ring) => drawn.rings.has(ring) and not are_crossed(drawn.legs, ring)
  }
}

// If several rules are broken, this gives the one that's plainest to see.
pub fn Sketch.fault(self) -> Fault? {
  claim (result is none) == @is_lawful()
  claim if result is some(fault) { fault.is_true_of(self) }

  solid = @stands.map(it => it.at) + @legs.map(leg => leg.foot)
  spots = solid + @rings
  if @size < min_size or @size > max_size { return :wrong_size }
  if @title != "" and not titles.is_title(@title) { return :wrong_title(@title.char_count()) }
  if spots.first_where(it => max(it.x, it.y) >= @size) is some(at) { return :off_grid(at) }
  if first_repeat(spots) is some(at) { return :shared_spot(at) }
  if first_repeat(@stands.map(it => it.crab)) is some(crab) { return :two_bodies(crab) }
  if @shape_fault() is some(fault) { return fault }
  if @path_fault(solid) is some(fault) { return fault }
  if @spacing_fault(solid) is some(fault) { return fault }
  :no_crossing(try @rings.first_where(ring => not @has_crossing(ring)))
}

fn Sketch.shape_fault(self) -> Fault? {
  claim (result is none) == @has_sound_legs()
  claim if result is some(fault) { fault.is_true_of(self) }

  for leg in @legs {
    if not @stands.has(Stand { crab: leg.crab, at: leg.hip }) { return :no_body(leg) }
    if not grid.are_in_line(leg.hip, leg.foot) { return :not_in_line(leg) }
    if leg.reach() < min_reach or leg.reach() > max_reach { return :wrong_reach(leg) }
  }

  :too_many_legs(try Crab.all.first_where(crab => @leg_count(crab) > max_legs))
}

fn Sketch.path_fault(self, solid: [Spot]) -> Fault? {
  proved require solid == @solid_spots()
  claim (result is none) == @has_clear_paths()
  claim if result is some(fault) { fault.is_true_of(self) }

  for leg in @legs {
    if solid.first_where(spot => leg.passes(spot)) is some(spot) { return :blocked(leg, spot) }
  }

  none
}

// A body is drawn wider than one step.
fn Sketch.spacing_fault(self, solid: [Spot]) -> Fault? {
  proved require solid == @solid_spots()
  claim (result is none) == @has_room_round_bodies()
  claim if result is some(fault) { fault.is_true_of(self) }

  for stand in @stands {
    if solid.first_where(it => grid.steps_between(stand.at, it) == 1) is some(spot) {
      return :crowded(stand, spot)
    }

    if @rings.first_where(it => stand.hides(it)) is some(ring) { return :ring_at_side(stand, ring) }
  }

  none
}

pub fn Sketch.leg_count(self, crab: Crab) -> Int { @legs.count(leg => leg.crab == crab) }

pub fn Sketch.has_crossing(self, at: Spot) -> Bool {
  claim result == are_crossed(@legs, at)

  first = @legs.first_where(leg => leg.passes(at)) else return false
  @legs.any(leg => leg.crab != first.crab and leg.passes(at))
}

pub type Piece = body(Crab) | foot(Crab) | ring

pub fn Sketch.piece_at(self, at: Spot) -> Piece? {
  if @stands.first_where(it => it.at == at) is some(stand) { return :body(stand.crab) }
  if @legs.first_where(it => it.foot == at) is some(leg) { return :foot(leg.crab) }
  if @rings.has(at) { :ring } else { none }
}

pub fn Sketch.stand_of(self, crab: Crab) -> Stand? { @stands.first_where(it => it.crab == crab) }
