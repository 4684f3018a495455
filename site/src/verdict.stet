// Whether a drawn answer makes a fair puzzle, and what it lacks if it doesn't.
import ./deduce
import ./grid { Spot }
import ./judge { is_answer, is_taller }
import ./seabed { Crab, Seabed }
import ./tangle { Tangle }

pub type Verdict =
  | too_bare
  | unsettled(feet: List<Spot>)
  | open(upper: Crab, lower: Crab)
  | fair(height_hints: Int)

pub fn on(drawn: Tangle) -> Verdict {
  spec ground = drawn.seabed
  proved require is_answer(drawn, drawn.seabed)
  claim (result == :too_bare)
    == (ground.bodies.size < 2 or any body in ground.bodies { body.reaches.is_empty() })

  // A player can't finish a fair seabed in any way but the one that was drawn.
  claim if result is :fair(_) { judge.is_only_answer(drawn, ground) }

  claim if result is :open(upper, lower) {
    is_taller(drawn.ranking, upper, lower) and any other: Tangle {
      is_answer(other, ground) and is_taller(other.ranking, lower, upper)
    }
  }

  // A foot that could be another crab's is never left unmarked.
  claim if result is :unsettled(feet) {
    not feet.is_empty() and feet.all(foot => ground.feet.has(foot)) and every other: Tangle {
      if is_answer(other, ground) {
        every leg in other.legs { drawn.legs.has(leg) or feet.has(leg.foot) }
      }
    }
  }

  if is_too_bare(drawn.seabed) { return :too_bare }
  if deduce.solve(drawn.seabed) is some(solution) {
    return :fair(solution.steps.count(step => not step.rivals.is_empty()))
  }

  (settled, _) = deduce.settle(drawn.seabed)
  unsettled = drawn.seabed.feet.filter(foot => settled.owner(foot) is none)
  prove judge.completes(drawn, settled)
  prove every other: Tangle {
    if is_answer(other, ground) {
      every leg in other.legs { settled.legs.has(leg) or unsettled.has(leg.foot) }
    }
  } by {
    prove judge.completes(other, settled)
  }

  if not unsettled.is_empty() { return :unsettled(unsettled) }
  (upper, lower) = open_pair(drawn) else panic("the solver missed the only ranking")
  :open(upper, lower)
}

pub fn is_too_bare(ground: Seabed) -> Bool {
  ground.bodies.size < 2 or ground.bodies.any(body => body.reaches.is_empty())
}

// If any other ranking fits the rings, so does one that only swaps two neighbors.
fn open_pair(drawn: Tangle) -> (Crab, Crab)? {
  claim if result is some((upper, lower)) {
    is_taller(drawn.ranking, upper, lower) and any other: Tangle {
      is_answer(other, drawn.seabed) and is_taller(other.ranking, lower, upper)
    }
  }

  for place in 1..drawn.ranking.size {
    var swapped = copy drawn
    swapped.move_rank(place, place - 1)
    if judge.is_solved(swapped) { return (drawn.ranking[place - 1], drawn.ranking[place]) }
  }

  none
}
