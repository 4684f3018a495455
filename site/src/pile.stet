// A heap of whole crabs, which the generator builds a leg at a time before it hides the legs.
import random { Rng }
import ./grid { Spot }
import ./seabed { Crab, Leg, Ring }
import ./sketch { Sketch, Stand }

// These copy the workshop's limits on purpose. A wild seabed's address holds only a seed, so they
// have to stay as they are even if the workshop's are widened. A body is drawn wider than one step,
// so nothing stands right beside it.
const min_reach = 2
const max_reach = 7

// Each crab has to cross the next one down, so it stands within this many steps of it.
const max_gap = 4

pub data Pile {
  size: Int,
  max_legs: Int,
  stands: List<Stand>,  // The tallest comes first.
  lanes: List<Leg>,     // Every leg, real or not, that no body or foot is in the way of.
  legs: List<Leg> = [],
  rings: List<Ring> = [],
  swappable: List<Leg> = [],  // Real legs that could trade feet. No ring may give these away.
  decoys: List<Leg> = [],     // The false legs of those trades. No foot may block these.
}

// Stands the crabs on an empty seabed. Returns none if they happen not to fit.
pub fn scatter(size: Int, max_legs: Int, ranking: [Crab], edit rng: Rng) -> Pile? {
  var stands = List<Stand>(), free = grid.all_spots(size)
  for crab in ranking {
    var choices = free.filter(it => 0 < it.x < size - 1 and 0 < it.y < size - 1)
    if stands.last() is some(last) {
      choices.retain(it => grid.steps_between(last.at, it) <= max_gap)
    }

    at = try rng.choice(choices)
    free.retain(it => grid.steps_between(at, it) >= min_reach)
    stands.push(Stand { crab, at })
  }

  lanes = stands
    .flat_map(
      stand => free.filter(it => grid.are_in_line(stand.at, it)).map(it => stand.leg_to(it))
    )
    .filter(leg => leg.reach() <= max_reach and not stands.any(stand => leg.passes(stand.at)))
  Pile { size, max_legs, stands, lanes }
}

pub fn Pile.leg_count(self, crab: Crab) -> Int { @legs.count(leg => leg.crab == crab) }

pub fn Pile.has_room_for(self, leg: Leg) -> Bool {
  @leg_count(leg.crab) < @max_legs
    and @legs.all(it => it.foot != leg.foot and not it.passes(leg.foot) and not leg.passes(it.foot))
    and not @decoys.any(decoy => decoy.passes(leg.foot))
    and not @rings.any(ring => leg.passes(ring.at))
}

// Returns false if there's no room for the leg.
pub fn Pile.add(edit self, leg: Leg) -> Bool {
  if not @has_room_for(leg) { return false }
  @legs.push(leg)
  @lanes.retain(lane => not lane.passes(leg.foot))
  true
}

// The pile with legs that could be swapped for these decoys, or none if they're in each other's
// way.
pub fn Pile.with_swappable(self, legs: [Leg], decoys: [Leg]) -> Pile? {
  var grown = copy self
  grown.swappable.extend(legs)
  grown.decoys.extend(decoys)
  for leg in legs {
    if not grown.add(leg) { return none }
  }

  grown
}

// The pile with a ringed crossing of just these two crabs, and any new legs that it takes.
pub fn Pile.with_crossing(self, at: Spot, over: Crab, under: Crab, edit rng: Rng) -> Pile? {
  if not @can_ring(at) { return none }
  var crossed = copy self
  for crab in [over, under] {
    if crossed.legs.any(leg => leg.crab == crab and leg.passes(at)) { continue }
    lanes =
      crossed.lanes.filter(it => it.crab == crab and it.passes(at) and crossed.has_room_for(it))
    _ = crossed.add(try rng.choice(lanes))
  }

  if crossed.legs.count(leg => leg.passes(at)) > 2 { return none }
  crossed.rings.push(Ring { at, top: over })
  crossed
}

fn Pile.can_ring(self, at: Spot) -> Bool {
  not @stands.any(stand => stand.at == at or stand.hides(at))
    and not @rings.any(ring => ring.at == at)
    and not @swappable.any(leg => leg.passes(at))
}

// Each ring's crab is the taller of the two that cross there, so a sketch needs only its spot.
pub fn Pile.as_sketch(self) -> Sketch {
  Sketch { size: @size, stands: @stands, legs: @legs, rings: @rings.map(ring => ring.at) }
}
