// What the marks make of a tangle, and whether it's solved.
import ./grid { Spot }
import ./seabed { Crab, Leg, Mark, Seabed }
import ./tangle { Tangle, count_legs }

// Two legs that meet at a mark, which says that `over` has to be taller than `under`.
pub data Crossing { at: Spot, over: Crab, under: Crab }

pub fn Crossing.describe(self) -> Text { "{@over.label} over {@under.label} at {@at.label()}" }

pub fn Crossing.involves(self, leg: Leg) -> Bool {
  leg.passes(@at) and (leg.crab == @over or leg.crab == @under)
}

pub fn crossings(legs: [Leg], marks: [Mark]) -> List<Crossing> {
  claim every it: Crossing {
    result.has(it) == (marks.has(Mark { at: it.at, top: it.over }) and is_made(it, legs))
  }

  marks.flat_map(mark => crossings_at(legs, mark))
}

spec fn is_made(crossing: Crossing, legs: [Leg]) -> Bool {
  crossing.over != crossing.under
    and legs.any(leg => leg.crab == crossing.over and leg.passes(crossing.at))
    and legs.any(leg => leg.crab == crossing.under and leg.passes(crossing.at))
}

fn crossings_at(legs: [Leg], mark: Mark) -> List<Crossing> {
  claim every it: Crossing {
    result.has(it) == (it.at == mark.at and it.over == mark.top and is_made(it, legs))
  }

  if not legs.any(leg => leg.goes_over(mark)) { return [] }
  legs
    .filter(leg => leg.goes_under(mark))
    .map(leg => Crossing { at: mark.at, over: mark.top, under: leg.crab })
}

pub fn is_taller(ranking: [Crab], crab: Crab, other: Crab) -> Bool {
  // Reading from the top, the crab has come by the time that the other first does.
  claim result == any cut in 0..ranking.size {
    ranking[..cut].has(crab) and not ranking[..cut].has(other) and ranking[cut] == other
  }

  ranking.find(crab) is some(place) and ranking.find(other) is some(lower) and place < lower
}

// Of two crabs in a ranking, just one is the taller, and no crab is taller than itself.
pub proof fn one_is_taller(ranking: [Crab], crab: Crab, other: Crab) {
  claim not (is_taller(ranking, crab, other) and is_taller(ranking, other, crab))
  claim if crab != other and ranking.has(crab) and ranking.has(other) {
    is_taller(ranking, crab, other) or is_taller(ranking, other, crab)
  }
}

// The judge and the picture agree: a taller crab's legs are drawn after a shorter one's.
pub proof fn taller_is_drawn_later(attempt: Tangle) {
  claim if attempt.legs_from_lowest() returns drawn {
    every i, leg in drawn {
      every j, other in drawn {
        if is_taller(attempt.ranking, leg.crab, other.crab) { i > j }
      }
    }
  }
}

// A mark is `upside_down` if its legs cross, but the ranking puts the wrong one on top.
pub type MarkState = uncrossed | upside_down | right

pub fn mark_state(attempt: Tangle, mark: Mark) -> MarkState {
  claim (result == :right) == is_kept(attempt, mark)
  claim (result == :uncrossed) == not is_crossed(attempt.legs, mark)
  claim if result == :upside_down {
    any leg in attempt.legs {
      leg.passes(mark.at) and is_taller(attempt.ranking, leg.crab, mark.top)
    }
  }

  prove every leg in attempt.legs { attempt.ranking.has(leg.crab) }
  under = attempt.legs.filter(leg => leg.goes_under(mark))
  if under.is_empty() or not attempt.legs.any(leg => leg.goes_over(mark)) { return :uncrossed }
  if under.all(leg => is_taller(attempt.ranking, mark.top, leg.crab)) {
    :right
  } else {
    :upside_down
  }
}

spec fn is_crossed(legs: [Leg], mark: Mark) -> Bool {
  legs.any(leg => leg.crab == mark.top and leg.passes(mark.at))
    and legs.any(leg => leg.crab != mark.top and leg.passes(mark.at))
}

pub fn is_solved(attempt: Tangle) -> Bool {
  claim result == is_answer(attempt, attempt.seabed)

  ground = attempt.seabed
  ground.feet.all(foot => attempt.owner(foot) is not none)
    and ground.bodies.all(body => body.reaches.all(reach => attempt.spare(body.crab, reach) == 0))
    and ground.marks.all(mark => mark_state(attempt, mark) == :right)
}

pub spec fn is_answer(attempt: Tangle, ground: Seabed) -> Bool {
  attempt.seabed == ground
    and feet_are_owned(attempt)
    and lists_match(attempt)
    and every mark in ground.marks { is_kept(attempt, mark) }
}

// Any other answer differs only in the order in which its legs were placed.
pub spec fn is_only_answer(answer: Tangle, ground: Seabed) -> Bool {
  is_answer(answer, ground) and every other: Tangle {
    if is_answer(other, ground) { are_alike(other, answer) }
  }
}

pub spec fn are_alike(one: Tangle, other: Tangle) -> Bool {
  one.ranking == other.ranking and every leg: Leg { one.legs.has(leg) == other.legs.has(leg) }
}

pub spec fn has_one_answer(ground: Seabed) -> Bool {
  any answer: Tangle { is_only_answer(answer, ground) }
}

// The player could get to this answer without lifting a leg.
pub spec fn completes(answer: Tangle, attempt: Tangle) -> Bool {
  is_answer(answer, attempt.seabed) and every leg in attempt.legs { answer.legs.has(leg) }
}

// An answer ranks the right way round each crossing that some of its legs make.
pub proof fn answer_fits_crossings(answer: Tangle, legs: [Leg], made: [Crossing]) {
  require is_answer(answer, answer.seabed), every leg in legs { answer.legs.has(leg) }
  require every it in made {
    answer.seabed.marks.has(Mark { at: it.at, top: it.over }) and is_made(it, legs)
  }

  claim fits(answer.ranking, made)
}

pub spec fn fits(ranking: [Crab], made: [Crossing]) -> Bool {
  every it in made { is_taller(ranking, it.over, it.under) }
}

spec fn feet_are_owned(attempt: Tangle) -> Bool {
  every foot in attempt.seabed.feet { attempt.legs.any(leg => leg.foot == foot) }
}

spec fn lists_match(attempt: Tangle) -> Bool {
  every crab: Crab {
    every reach: Int {
      count_legs(attempt.legs, crab, reach) == attempt.seabed.listed(crab, reach)
    }
  }
}

// The mark's own crab crosses at least one other there, and is taller than all that it crosses.
spec fn is_kept(attempt: Tangle, mark: Mark) -> Bool {
  attempt.legs.any(leg => leg.goes_over(mark))
    and attempt.legs.any(leg => leg.goes_under(mark))
    and attempt.legs.all(
      leg => not leg.goes_under(mark) or is_taller(attempt.ranking, mark.top, leg.crab)
    )
}
