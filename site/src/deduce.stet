// Solves a seabed as a person would, one forced leg at a time and without guessing. This gives the
// hints, and tells the generator which seabeds are fair.
import ./circles
import ./grid { Spot }
import ./judge { Crossing, completes, is_answer }
import ./seabed { Body, Crab, Leg, Ring, Seabed }
import ./tangle { Tangle, count_legs }

part proofs/deduce

// Something that only a leg can give.
pub type Need = over(Ring) | under(Ring) | owner(foot: Spot) | reach(crab: Crab, steps: Int)

// A leg that would fit, but for the circle that it would close.
pub data Rival { leg: Leg, circle: List<Crossing> }

// `leg` is forced, since once its rivals are ruled out there's no other way to meet the need.
pub data Step { leg: Leg, need: Need, rivals: List<Rival> }

pub data Solution { solved: Tangle, steps: List<Step> }

// Returns none if the seabed has no answer or several, or if finding it would take a guess.
pub fn solve(ground: Seabed) -> Solution? {
  claim if result is some(solution) { judge.is_only_answer(solution.solved, ground) }

  (settled, steps) = settle(ground)
  solved = try ranked(settled)
  if not judge.is_solved(solved) { return none }
  prove every answer: Tangle {
    if is_answer(answer, ground) { judge.are_alike(answer, solved) }
  } by {
    nothing_is_left(solved, answer)
  }

  Solution { solved, steps }
}

// Places legs for as long as one is forced, which is how far hints get from the start.
pub fn settle(ground: Seabed) -> (Tangle, List<Step>) {
  claim result.0.seabed == ground and every answer: Tangle {
    if is_answer(answer, ground) { completes(answer, result.0) }
  }

  var settled = Tangle(ground), steps = List<Step>()
  while next_step(settled) is some(step) {
    invariant every answer: Tangle {
      if is_answer(answer, ground) { completes(answer, settled) }
    }

    settled.assign(step.leg.crab, step.leg.foot) catch _ { panic("a forced leg was refused") }
    steps.push(step)
  }

  (settled, steps)
}

// Returns none unless the crossings allow just one ranking.
fn ranked(take attempt: Tangle) -> Tangle? {
  claim if result is some(it) {
    it.seabed == attempt.seabed
      and it.legs == attempt.legs
      and is_ranked_down_to(it.ranking.size, it)
  }

  crossings = judge.crossings(attempt.legs, attempt.seabed.rings)
  spec start = attempt
  prove every answer: Tangle {
    if completes(answer, start) { judge.fits(answer.ranking, crossings) }
  } by {
    judge.answer_fits_crossings(answer, attempt.legs, crossings)
  }

  for place in 0..attempt.ranking.size {
    invariant is_ranked_down_to(place, attempt)

    tallest = try only_tallest(attempt.ranking[place..], crossings)
    prove every answer: Tangle {
      if completes(answer, start) { answer.ranking[place] == tallest }
    } by {
      prove completes(answer, attempt)
      comes_next(tallest, place, attempt.ranking, answer.ranking, crossings)
    }

    attempt.move_rank(try attempt.ranking.find(tallest), place)
  }

  attempt
}

// However the attempt is finished, the crabs above this place will be where they are now.
spec fn is_ranked_down_to(place: Int, attempt: Tangle) -> Bool {
  every answer: Tangle {
    if completes(answer, attempt) {
      every i in 0..place { answer.ranking.get(i) == attempt.ranking.get(i) }
    }
  }
}

fn only_tallest(crabs: [Crab], crossings: [Crossing]) -> Crab? {
  claim if result is some(tallest) {
    crabs.has(tallest)
      and every crab in crabs { crab == tallest or is_covered(crab, crabs, crossings) }
  }

  uncovered = crabs.filter(crab => not crossings.any(it => it.under == crab and crabs.has(it.over)))
  if uncovered is [only] { only } else { none }
}

spec fn is_covered(crab: Crab, crabs: [Crab], crossings: [Crossing]) -> Bool {
  any it in crossings { it.under == crab and crabs.has(it.over) }
}

// Heights are the hardest thing to reason about, so they're used only when nothing else is left.
pub fn next_step(attempt: Tangle) -> Step? {
  claim if result is some(step) { step.is_sound(attempt) }

  open = open_legs(attempt)
  proof open_legs_are_enough(open, attempt)
  if forced(attempt, open, []) is some(step) { return step }
  rivals = open.filter_map(leg => as_rival(attempt, leg))
  forced(attempt, open.filter(leg => not rivals.any(rival => rival.leg == leg)), rivals)
}

// The leg can be placed. However the attempt is finished, it'll have that leg and none of the
// rivals.
pub spec fn Step.is_sound(self, attempt: Tangle) -> Bool {
  is_open(@leg, attempt)
    and is_forced(@leg, attempt)
    and every rival in @rivals { is_ruled_out(rival.leg, attempt) }
}

spec fn is_open(leg: Leg, attempt: Tangle) -> Bool {
  attempt.seabed.bodies.any(body => body.crab == leg.crab and body.at == leg.hip)
    and attempt.legs.all(it => it.foot != leg.foot)
    and attempt.allows(leg.crab, leg.foot)
}

spec fn is_forced(leg: Leg, attempt: Tangle) -> Bool {
  every answer: Tangle {
    if completes(answer, attempt) { answer.legs.has(leg) }
  }
}

spec fn is_ruled_out(leg: Leg, attempt: Tangle) -> Bool {
  every answer: Tangle {
    if completes(answer, attempt) { not answer.legs.has(leg) }
  }
}

// No way of finishing the attempt takes any leg but these.
spec fn are_enough(open: [Leg], attempt: Tangle) -> Bool {
  every answer: Tangle {
    if completes(answer, attempt) {
      every leg in answer.legs { attempt.legs.has(leg) or open.has(leg) }
    }
  }
}

// Every leg that could be put on a foot that has no owner.
fn open_legs(attempt: Tangle) -> List<Leg> {
  claim every leg: Leg { result.has(leg) == is_open(leg, attempt) }

  free = attempt.seabed.feet.filter(foot => attempt.owner(foot) is none)
  attempt.seabed.bodies.flat_map(body => legs_that_fit(attempt, body, free))
}

fn legs_that_fit(attempt: Tangle, body: Body, feet: [Spot]) -> List<Leg> {
  claim every leg: Leg {
    result.has(leg)
      == (leg == body.leg_to(leg.foot)
        and feet.has(leg.foot)
        and attempt.allows(leg.crab, leg.foot))
  }

  feet.filter(foot => attempt.refusal(body.crab, foot) is none).map(foot => body.leg_to(foot))
}

fn as_rival(attempt: Tangle, leg: Leg) -> Rival? {
  claim if result is some(rival) { rival.leg == leg and is_ruled_out(leg, attempt) }

  legs = attempt.legs + [leg]
  crossings = judge.crossings(legs, attempt.seabed.rings)
  circle = try circles.find_all(crossings).first()
  prove every answer: Tangle {
    if completes(answer, attempt) { not answer.legs.has(leg) }
  } by {
    judge.answer_fits_crossings(answer, legs, crossings)
    circles.no_ranking_fits(circle, crossings, answer.ranking)
  }

  Rival { leg, circle }
}

fn forced(attempt: Tangle, open: [Leg], rivals: [Rival]) -> Step? {
  proved require are_enough(open, attempt), every leg in open { is_open(leg, attempt) }
  proved require every rival in rivals { is_ruled_out(rival.leg, attempt) }
  claim if result is some(step) { step.is_sound(attempt) }

  for need in needs(attempt.seabed) {
    options = open.filter(leg => need.is_met_by(leg))
    if options.first() is some(leg) and options.size == need.legs_wanted(attempt) {
      prove every answer: Tangle {
        if completes(answer, attempt) { answer.legs.has(leg) }
      } by {
        all_options_are_taken(need, options, attempt, answer)
      }

      return Step { leg, need, rivals: rivals.filter(rival => need.is_met_by(rival.leg)) }
    }
  }

  none
}

// The needs that are easiest to spot come first.
fn needs(ground: Seabed) -> List<Need> {
  claim every need in result { need.arises_on(ground) }

  ground.rings.map(ring => Need.over(ring))
    + ground.bodies.flat_map(body => body.reaches.map(reach => Need.reach(body.crab, reach)))
    + ground.rings.map(ring => Need.under(ring))
    + ground.feet.map(foot => Need.owner(foot))
}

spec fn Need.arises_on(self, ground: Seabed) -> Bool {
  match self {
    :over(ring) | :under(ring) => ground.rings.has(ring)
    :owner(foot) => ground.feet.has(foot)
    :reach(_, _) => true
  }
}

fn Need.is_met_by(self, leg: Leg) -> Bool {
  match self {
    :over(ring) => leg.goes_over(ring)
    :under(ring) => leg.goes_under(ring)
    :owner(foot) => leg.foot == foot
    :reach(crab, steps) => leg.crab == crab and leg.reach() == steps
  }
}

fn Need.legs_wanted(self, attempt: Tangle) -> Int {
  if self is :reach(crab, steps) { return attempt.spare(crab, steps) }
  if attempt.legs.any(leg => @is_met_by(leg)) { 0 } else { 1 }
}
