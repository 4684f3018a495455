import random
import ./chart
import ./draft { Draft }
import ./grid { Spot }
import ./place { Place }
import ./seabed { Crab, Seabed }
import ./sketch { Sketch, Stand }
import ./tangle { Tangle }
import ./titles { Title }

// The spot that has a name such as "C4".
pub fn spot(label: Str) -> Spot {
  row = label[1..].to_int() else panic("not the name of a spot")
  Spot { x: Int(label[0] - 'A'), y: row - 1 }
}

// Sky has C5 and E3, and stands over Coral, who has D3 and A5. Coral can reach C5 too.
pub fn two_crabs() -> Seabed {
  chart.parse("""
    . . S . .  | 2 4
    . . . . .
    C . s * *  | 2 3
    . . . . .
    * . * . .
    """)
}

pub fn without_rings(ground: Seabed) -> Seabed {
  Seabed.of(ground.size, ground.bodies, ground.feet, []) else panic("a seabed needs no rings")
}

// A tangle with legs that are written as in "coral:D3 sky:C5".
pub fn tangle_of(ground: Seabed, legs: Str) -> Tangle {
  var made = Tangle(ground)
  for leg in legs.words() {
    (name, some(foot)) = leg.cut(':') else panic("a leg needs a foot")
    crab = Crab.from_name(name) else panic("no crab has this name")
    made.assign(crab, spot(foot)) catch _ { panic("the leg was refused") }
  }

  made
}

// A sketch whose crabs are written tallest first, each with its spot and then its feet, as in
// "sky C5 E7 F5, coral D3 D7".
pub fn sketch_of(size: Int, crabs: Str, rings: Str = "") -> Sketch {
  var drawn = Sketch { size, rings: rings.words().list().map(spot) }
  for part in crabs.split(',') {
    words = part.words().list()
    crab = Crab.from_name(words[0]) else panic("no crab has this name")
    stand = Stand { crab, at: spot(words[1]) }
    drawn.stands.push(stand)
    drawn.legs.extend(words[2..].map(foot => stand.leg_to(spot(foot))))
  }

  drawn
}

// The answer to the tour's first seabed.
pub fn the_pair() -> Sketch {
  sketch_of(7, "sky C5 E7 F5 C1 G1, coral D3 D1 A3 G3 D7", rings: "D6")
}

pub fn titled_pair(title: Str) -> Sketch { Sketch { ..the_pair(), title } }

pub fn high_tide() -> Sketch { Sketch { ..sketch_of(9, "pearl B2 E5"), title: "High Tide" } }

pub fn draft_of(drawn: Sketch) -> Draft { Draft.of(drawn) else panic("the sketch breaks a rule") }

// Tries legs and rings at random, and keeps those that aren't refused.
pub fn random_draft(seed: Int) -> Draft {
  var rng = random.new(seed), made = Draft(), crabs = Crab.all.list()
  made.apply(:resize(7 + rng.below(6))) catch _ { panic("the size was refused") }
  spots = grid.all_spots(made.drawn.size)
  rng.shuffle(edit crabs)
  for crab in crabs[..2 + rng.below(4)] {
    made.apply(:stand(Stand { crab, at: spots[rng.below(spots.size)] })) catch _ { continue }
  }

  for _ in 0..20 + rng.below(200) {
    stand = made.drawn.stands[rng.below(made.drawn.stands.size)]
    made.apply(:stretch(stand.leg_to(spots[rng.below(spots.size)]))) catch _ { continue }
  }

  for at in spots {
    if rng.below(5) > 0 {
      made.apply(:add_ring(at)) catch _ { continue }
    }
  }

  made
}

pub const pair_code = "00110010000000100C001000000000S0010000s0000001100-2334-2344"

// What follows "?seabed=" in the pair's link.
pub fn pair_link_id(title: Title?) -> Text { Place.homemade(pair_code).link_id(title) }

// Coral at B2 and Sky at D4 could each have D2 or B4.
pub const swappable_code = "00000000C010000000000010S000000000000000000000000-2-2"
