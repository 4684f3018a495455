// A puzzle as it's given: the bodies, the feet and the marked crossings.
import ./grid { Spot }

pub table Crab | label: Str {
  coral        | "Coral"
  sky          | "Sky"
  kelp         | "Kelp"
  amber        | "Amber"
  violet       | "Violet"
  rose         | "Rose"
  pearl        | "Pearl"
}

// `reaches` has the length of each of the crab's legs, in steps.
pub data Body { key crab: Crab, at: Spot, reaches: List<Int> }

// Legs cross at this spot, and `top` passes over the others. The page draws it as a ring.
pub data Mark { at: Spot, top: Crab }

pub data Leg { crab: Crab, hip: Spot, foot: Spot }

pub fn Body.leg_to(self, foot: Spot) -> Leg { Leg { crab: @crab, hip: @at, foot } }

pub fn Leg.reach(self) -> Int {
  claim result == grid.steps_between(@foot, @hip)

  grid.steps_between(@hip, @foot)
}

pub fn Leg.passes(self, spot: Spot) -> Bool {
  // A leg passes the same spots whichever end it's drawn from, and neither end is one of them.
  claim result == grid.is_between(spot, @foot, @hip)
  claim if result { spot != @hip and spot != @foot }

  grid.is_between(spot, @hip, @foot)
}

pub fn Leg.goes_over(self, mark: Mark) -> Bool { @crab == mark.top and @passes(mark.at) }

pub fn Leg.goes_under(self, mark: Mark) -> Bool { @crab != mark.top and @passes(mark.at) }

pub data Seabed { size: Int, bodies: List<Body>, feet: List<Spot>, marks: List<Mark> }

pub fn Seabed.crabs(self) -> List<Crab> { @bodies.map(body => body.crab) }

pub fn Seabed.body_of(self, crab: Crab) -> read Body? {
  @bodies.first_where(body => body.crab == crab)
}

// How many legs of this reach are on the crab's list.
pub fn Seabed.listed(self, crab: Crab, reach: Int) -> Int {
  body = @body_of(crab) else return 0
  body.reaches.count(it => it == reach)
}

// A body or a foot that's in the leg's way. Forbidding these also keeps two legs from ever lying
// along each other, where neither could be said to cross.
pub fn Seabed.obstacle(self, leg: Leg) -> Spot? {
  claim (result is none)
    == (@feet.all(foot => not leg.passes(foot)) and @bodies.all(body => not leg.passes(body.at)))

  if @bodies.first_where(body => leg.passes(body.at)) is some(body) { return body.at }
  @feet.first_where(foot => leg.passes(foot))
}
