import random
import ./generator
import ./place { Depth }
import ./tour

test "hints lead from any muddle to the answer" {
  ground = tour.levels[each(0..12)].seabed
  var rng = random.new(each(0..4)), attempt = Tangle(ground)
  for _ in 0..300 {
    crab = ground.bodies[rng.below(ground.bodies.size)].crab
    attempt.move_rank(attempt.rank_of(crab), 0)
    attempt.assign(crab, ground.feet[rng.below(ground.feet.size)]) catch _ { continue }
  }

  // At worst each foot is lifted and placed, and each crab is raised once.
  for _ in 0..2 * ground.feet.size + ground.bodies.size {
    (find(attempt) else break).follow(edit attempt)
  }

  expect judge.is_solved(attempt) and find(attempt) is none
}

// The claims would let `find` give up, and a player needn't place legs in the solver's order.
test "on a wild seabed, hints go on from whichever right legs have been placed" {
  set_time_limit(120s)
  ground = generator.generate(each(Depth.all).recipe, 1)
  answer = deduce.solve(ground)?.solved else panic("it has an answer")
  var rng = random.new(1)
  for kept in 0..answer.legs.size {
    var attempt = Tangle(ground), legs = copy answer.legs
    rng.shuffle(edit legs)
    for leg in legs[..kept] { attempt.assign(leg.crab, leg.foot) }
    for _ in 0..legs.size - kept + ground.bodies.size {
      (find(attempt) else break).follow(edit attempt)
    }

    expect judge.is_solved(attempt)
  }
}
