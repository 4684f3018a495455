// Solves a seabed as a person would, one forced leg at a time and without guessing. This gives the
// hints, and tells the generator which seabeds are fair.
import ./circles
import ./grid { Spot }
import ./judge { Crossing }
import ./seabed { Crab, Leg, Mark, Seabed }
import ./tangle { Tangle }

// Something that only a leg can give.
pub type Need = over(Mark) | under(Mark) | owner(foot: Spot) | reach(crab: Crab, steps: Int)

// A leg that would fit, but for the circle that it would close.
pub data Rival { leg: Leg, circle: List<Crossing> }

// `leg` is forced, since once its rivals are ruled out there's no other way to meet the need.
pub data Step { leg: Leg, need: Need, rivals: List<Rival> }

pub data Solution { solved: Tangle, steps: List<Step> }

// Returns none if the seabed has no answer or several, or if finding it would take a guess.
pub fn solve(ground: Seabed) -> Solution? {
  claim if result is some(solution) { judge.is_solved(solution.solved) }

  var solved = Tangle(ground), steps = List<Step>()
  while next_step(solved) is some(step) {
    solved.assign(step.leg.crab, step.leg.foot) catch _ { return none }
    steps.push(step)
  }

  crossings = judge.crossings(solved.legs, ground.marks)
  for place in 0..ground.bodies.size {
    tallest = try only_tallest(solved.ranking[place..], crossings)
    solved.move_rank(try solved.ranking.find(tallest), place)
  }

  if judge.is_solved(solved) { Solution { solved, steps } } else { none }
}

fn only_tallest(crabs: [Crab], crossings: [Crossing]) -> Crab? {
  uncovered = crabs.filter(crab => not crossings.any(it => it.under == crab and crabs.has(it.over)))
  if uncovered is [only] { only } else { none }
}

// Heights are the hardest thing to reason about, so they're used only when nothing else is left.
pub fn next_step(attempt: Tangle) -> Step? {
  open = open_legs(attempt)
  if forced(attempt, open, []) is some(step) { return step }
  rivals = open.filter_map(leg => as_rival(attempt, leg))
  forced(attempt, open.filter(leg => not rivals.any(rival => rival.leg == leg)), rivals)
}

// Every leg that could be put on a foot that has no owner.
fn open_legs(attempt: Tangle) -> List<Leg> {
  free = attempt.seabed.feet.filter(foot => attempt.owner(foot) is none)
  attempt.seabed.bodies.flat_map(body => {
    free.filter(foot => attempt.refusal(body.crab, foot) is none).map(foot => body.leg_to(foot))
  })
}

fn as_rival(attempt: Tangle, leg: Leg) -> Rival? {
  found = circles.find_all(judge.crossings(attempt.legs + [leg], attempt.seabed.marks))
  Rival { leg, circle: try found.first() }
}

fn forced(attempt: Tangle, open: [Leg], rivals: [Rival]) -> Step? {
  for need in needs(attempt.seabed) {
    options = open.filter(leg => need.is_met_by(leg))
    if options.first() is some(leg) and options.size == need.legs_wanted(attempt) {
      return Step { leg, need, rivals: rivals.filter(rival => need.is_met_by(rival.leg)) }
    }
  }

  none
}

// The needs that are easiest to spot come first.
fn needs(ground: Seabed) -> List<Need> {
  ground.marks.map(mark => Need.over(mark))
    + ground.bodies.flat_map(body => body.reaches.map(reach => Need.reach(body.crab, reach)))
    + ground.marks.map(mark => Need.under(mark))
    + ground.feet.map(foot => Need.owner(foot))
}

fn Need.is_met_by(self, leg: Leg) -> Bool {
  match self {
    :over(mark) => leg.goes_over(mark)
    :under(mark) => leg.goes_under(mark)
    :owner(foot) => leg.foot == foot
    :reach(crab, steps) => leg.crab == crab and leg.reach() == steps
  }
}

fn Need.legs_wanted(self, attempt: Tangle) -> Int {
  if self is :reach(crab, steps) { return attempt.spare(crab, steps) }
  if attempt.legs.any(leg => @is_met_by(leg)) { 0 } else { 1 }
}
