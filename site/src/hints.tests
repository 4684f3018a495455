import random
import ./tour

test "hints lead from any muddle to the answer" {
  ground = tour.levels[each(0..12)].seabed
  var rng = random.new(each(0..4)), attempt = Tangle(ground)
  for _ in 0..300 {
    crab = ground.bodies[rng.below(ground.bodies.size)].crab
    attempt.move_rank(attempt.rank_of(crab), 0)
    attempt.assign(crab, ground.feet[rng.below(ground.feet.size)]) catch _ { continue }
  }

  // At worst each foot is lifted and placed, and each crab is raised once.
  for _ in 0..2 * ground.feet.size + ground.bodies.size {
    (find(attempt) else break).follow(edit attempt)
  }

  expect judge.is_solved(attempt) and find(attempt) is none
}
