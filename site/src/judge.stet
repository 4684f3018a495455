// What the rings make of a tangle, and whether it's solved.
import ./grid { Spot }
import ./seabed { Crab, Leg, Ring, Seabed }
import ./tangle { Tangle, count_legs }

// Two legs that meet at a ring, which says that `over` has to be taller than `under`.
pub data Crossing { at: Spot, over: Crab, under: Crab }

pub fn Crossing.describe(self) -> Text { "{@over.label} over {@under.label} at {@at.label()}" }

pub fn Crossing.involves(self, leg: Leg) -> Bool {
  leg.passes(@at) and (leg.crab == @over or leg.crab == @under)
}

pub fn crossings(legs: [Leg], rings: [Ring]) -> List<Crossing> {
  claim every it: Crossing {
    result.has(it) == (rings.has(Ring { at: it.at, top: it.over }) and is_made(it, legs))
  }

  rings.flat_map(ring => crossings_at(legs, ring))
}

spec fn is_made(crossing: Crossing, legs: [Leg]) -> Bool {
  crossing.over != crossing.under
    and legs.any(leg => leg.crab == crossing.over and leg.passes(crossing.at))
    and legs.any(leg => leg.crab == crossing.under and leg.passes(crossing.at))
}

fn crossings_at(legs: [Leg], ring: Ring) -> List<Crossing> {
  claim every it: Crossing {
    result.has(it) == (it.at == ring.at and it.over == ring.top and is_made(it, legs))
  }

  if not legs.any(leg => leg.goes_over(ring)) { return [] }
  legs
    .filter(leg => leg.goes_under(ring))
    .map(leg => Crossing { at: ring.at, over: ring.top, under: leg.crab })
}

pub fn is_taller(ranking: [Crab], crab: Crab, other: Crab) -> Bool {
  // Reading from the top, the crab has come by the time that the other first does.
  claim result == any cut in 0..ranking.size {
    ranking[..cut].has(crab) and not ranking[..cut].has(other) and ranking[cut] == other
  }

  ranking.find(crab) is some(place) and ranking.find(other) is some(lower) and place < lower
}

// Of two crabs in a ranking, just one is the taller, and no crab is taller than itself.
pub proof fn one_is_taller(ranking: [Crab], crab: Crab, other: Crab) {
  claim not (is_taller(ranking, crab, other) and is_taller(ranking, other, crab))
  claim if crab != other and ranking.has(crab) and ranking.has(other) {
    is_taller(ranking, crab, other) or is_taller(ranking, other, crab)
  }
}

// The judge and the picture agree: a taller crab's legs are drawn after a shorter one's.
pub proof fn taller_is_drawn_later(attempt: Tangle) {
  claim if attempt.legs_from_lowest() returns drawn {
    every i, leg in drawn {
      every j, other in drawn {
        if is_taller(attempt.ranking, leg.crab, other.crab) { i > j }
      }
    }
  }
}

// A ring is `upside_down` if its legs cross, but the ranking puts the wrong one on top.
pub type RingState = uncrossed | upside_down | right

pub fn ring_state(attempt: Tangle, ring: Ring) -> RingState {
  claim (result == :right) == is_kept(attempt, ring)
  claim (result == :uncrossed) == not is_crossed(attempt.legs, ring)
  claim if result == :upside_down {
    any leg in attempt.legs {
      leg.passes(ring.at) and is_taller(attempt.ranking, leg.crab, ring.top)
    }
  }

  prove every leg in attempt.legs { attempt.ranking.has(leg.crab) }
  under = attempt.legs.filter(leg => leg.goes_under(ring))
  if under.is_empty() or not attempt.legs.any(leg => leg.goes_over(ring)) { return :uncrossed }
  if under.all(leg => is_taller(attempt.ranking, ring.top, leg.crab)) {
    :right
  } else {
    :upside_down
  }
}

spec fn is_crossed(legs: [Leg], ring: Ring) -> Bool {
  legs.any(leg => leg.crab == ring.top and leg.passes(ring.at))
    and legs.any(leg => leg.crab != ring.top and leg.passes(ring.at))
}

pub fn is_solved(attempt: Tangle) -> Bool {
  claim result == is_answer(attempt, attempt.seabed)

  ground = attempt.seabed
  ground.feet.all(foot => attempt.owner(foot) is not none)
    and ground.bodies.all(body => body.reaches.all(reach => attempt.spare(body.crab, reach) == 0))
    and ground.rings.all(ring => ring_state(attempt, ring) == :right)
}

pub spec fn is_answer(attempt: Tangle, ground: Seabed) -> Bool {
  attempt.seabed == ground
    and feet_are_owned(attempt)
    and lists_match(attempt)
    and every ring in ground.rings { is_kept(attempt, ring) }
}

// Any other answer differs only in the order in which its legs were placed.
pub spec fn is_only_answer(answer: Tangle, ground: Seabed) -> Bool {
  is_answer(answer, ground) and every other: Tangle {
    if is_answer(other, ground) { are_alike(other, answer) }
  }
}

pub spec fn are_alike(one: Tangle, other: Tangle) -> Bool {
  one.ranking == other.ranking and every leg: Leg { one.legs.has(leg) == other.legs.has(leg) }
}

pub spec fn has_one_answer(ground: Seabed) -> Bool {
  any answer: Tangle { is_only_answer(answer, ground) }
}

// The player could get to this answer without lifting a leg.
pub spec fn completes(answer: Tangle, attempt: Tangle) -> Bool {
  is_answer(answer, attempt.seabed) and every leg in attempt.legs { answer.legs.has(leg) }
}

// An answer ranks the right way round each crossing that some of its legs make.
pub proof fn answer_fits_crossings(answer: Tangle, legs: [Leg], made: [Crossing]) {
  require is_answer(answer, answer.seabed), every leg in legs { answer.legs.has(leg) }
  require every it in made {
    answer.seabed.rings.has(Ring { at: it.at, top: it.over }) and is_made(it, legs)
  }

  claim fits(answer.ranking, made)
}

pub spec fn fits(ranking: [Crab], made: [Crossing]) -> Bool {
  every it in made { is_taller(ranking, it.over, it.under) }
}

spec fn feet_are_owned(attempt: Tangle) -> Bool {
  every foot in attempt.seabed.feet { attempt.legs.any(leg => leg.foot == foot) }
}

spec fn lists_match(attempt: Tangle) -> Bool {
  every crab: Crab {
    every reach: Int {
      count_legs(attempt.legs, crab, reach) == attempt.seabed.listed(crab, reach)
    }
  }
}

// The ring's own crab crosses at least one other there, and is taller than all that it crosses.
spec fn is_kept(attempt: Tangle, ring: Ring) -> Bool {
  attempt.legs.any(leg => leg.goes_over(ring))
    and attempt.legs.any(leg => leg.goes_under(ring))
    and attempt.legs.all(
      leg => not leg.goes_under(ring) or is_taller(attempt.ranking, ring.top, leg.crab)
    )
}
