// A puzzle as it's given: the bodies, the feet and the rings.
import ./grid { Spot }
import ./repeats { first_repeat }

pub table Crab | label: Str {
  coral        | "Coral"
  sky          | "Sky"
  kelp         | "Kelp"
  amber        | "Amber"
  violet       | "Violet"
  rose         | "Rose"
  pearl        | "Pearl"
}

// `reaches` has the length of each of the crab's legs, in steps.
pub data Body { key crab: Crab, at: Spot, reaches: List<Int> }

// Legs cross at this spot, and `top` passes over the others. The brief calls it a marked spot.
pub data Ring { at: Spot, top: Crab }

pub data Leg { crab: Crab, hip: Spot, foot: Spot }

pub fn Body.leg_to(self, foot: Spot) -> Leg { Leg { crab: @crab, hip: @at, foot } }

pub fn Leg.reach(self) -> Int {
  claim result == grid.steps_between(@foot, @hip)

  grid.steps_between(@hip, @foot)
}

pub fn Leg.passes(self, spot: Spot) -> Bool {
  // A leg passes the same spots whichever end it's drawn from, and neither end is one of them.
  claim result == grid.is_between(spot, @foot, @hip)
  claim if result { spot != @hip and spot != @foot }

  grid.is_between(spot, @hip, @foot)
}

pub fn Leg.goes_over(self, ring: Ring) -> Bool { @crab == ring.top and @passes(ring.at) }

pub fn Leg.goes_under(self, ring: Ring) -> Bool { @crab != ring.top and @passes(ring.at) }

pub type Seabed {
  pub readonly size: Int,
  pub readonly bodies: List<Body>,
  pub readonly feet: List<Spot>,
  pub readonly rings: List<Ring>,
}
  claim is_well_formed(@size, @bodies, @feet, @rings)

// Everything has a spot of its own on the grid, no crab has two bodies, and there are as many feet
// as there are legs on the lists.
spec fn is_well_formed(size: Int, bodies: [Body], feet: [Spot], rings: [Ring]) -> Bool {
  spots = bodies.map(body => body.at) + feet + rings.map(ring => ring.at)
  size <= grid.max_columns
    and (every spot in spots { spot.x < size and spot.y < size })
    and spots.all_distinct(spot => spot)
    and bodies.all_distinct(body => body.crab)
    and feet.size == bodies.sum(body => body.reaches.size)
}

pub fn Seabed.of(
  size: Int,
  take bodies: List<Body>,
  take feet: List<Spot>,
  take rings: List<Ring>,
) -> Seabed? {
  claim (result is not none) == is_well_formed(size, bodies, feet, rings)
  claim if result is some(it) {
    it.size == size and it.bodies == bodies and it.feet == feet and it.rings == rings
  }

  spots = bodies.map(body => body.at) + feet + rings.map(ring => ring.at)
  if size > grid.max_columns or spots.any(spot => max(spot.x, spot.y) >= size) { return none }
  if first_repeat(spots) is not none { return none }
  if first_repeat(bodies.map(body => body.crab)) is not none { return none }
  if feet.size != bodies.sum(body => body.reaches.size) { return none }
  Seabed { size, bodies, feet, rings }
}

pub fn Seabed.crabs(self) -> List<Crab> {
  claim every crab: Crab { result.has(crab) == @bodies.any(body => body.crab == crab) }
  claim result.all_distinct(crab => crab)

  @bodies.map(body => body.crab)
}

pub fn Seabed.body_of(self, crab: Crab) -> read Body? {
  claim every body in @bodies {
    if body.crab == crab { result == body }
  }

  claim if result is some(body) { body.crab == crab and @bodies.has(body) }

  @bodies.first_where(body => body.crab == crab)
}

// How many legs of this reach are on the crab's list.
pub fn Seabed.listed(self, crab: Crab, reach: Int) -> Int {
  claim every body in @bodies {
    if body.crab == crab { result == body.reaches.count_of(reach) }
  }

  claim result == 0 or @bodies.any(body => body.crab == crab)

  body = @body_of(crab) else return 0
  body.reaches.count(it => it == reach)
}

// A body or a foot that's in the leg's way. Forbidding these also keeps two legs from ever lying
// along each other, where neither could be said to cross.
pub fn Seabed.obstacle(self, leg: Leg) -> Spot? {
  claim (result is none)
    == (@feet.all(foot => not leg.passes(foot)) and @bodies.all(body => not leg.passes(body.at)))

  if @bodies.first_where(body => leg.passes(body.at)) is some(body) { return body.at }
  @feet.first_where(foot => leg.passes(foot))
}

// How a spot is written in a chart or a link. A body is its crab's initial, and a ring is that as a
// small letter. Links are shared, so these letters can't change.
pub fn Seabed.symbol_at(self, at: Spot, foot: Str, sand: Str) -> Text {
  if @bodies.first_where(it => it.at == at) is some(body) { return body.crab.label[..1] }
  if @rings.first_where(it => it.at == at) is some(ring) { return ring.top.name[..1] }
  if @feet.has(at) { foot } else { sand }
}
