import ./chart
import ./exhaustive { count_answers }
import ./helpers { two_crabs, without_rings }
import ./tour

test "each step names what forces it" {
  solution = solve(two_crabs()) else panic("it has an answer")
  expect solution.steps.map(step => (step.leg.foot.label(), step.need)) == [
    ("C5", Need.over(two_crabs().rings[0])),
    ("A5", Need.reach(:coral, 2)),
    ("D3", Need.reach(:coral, 3)),
    ("E3", Need.reach(:sky, 2)),
  ]
  expect solution.solved.ranking == [:sky, :coral]
}

test "a seabed whose rings leave the ranking open has no solution" {
  expect solve(without_rings(two_crabs())) is none
}

test "a foot that nobody can reach leaves no solution" {
  ground = chart.parse("""
    . . S . .  | 2 3 4
    . . . . .
    C . s * *  | 2 3
    . . . . *
    * . * . .
    """)
  expect solve(ground) is none
}

test "nothing is forced where two feet could be swapped" {
  ground = chart.parse("""
    * . S  | 2
    . . .
    C . *  | 2
    """)
  expect next_step(Tangle(ground)) is none
}

// The claims take the judge's word for what an answer is. The slow solver has its own rules.
test "with a ring dropped or recolored, a seabed is solved only if it still has one answer" {
  set_time_limit(120s)
  var seen = Set<Int>()
  for level in tour.levels[..8] {
    ground = level.seabed
    for ring in ground.rings {
      others = ground.rings.filter(it => it != ring)
      for rings in ground.crabs().map(top => others + [Ring { ..ring, top }]) + [others] {
        changed = try Seabed.of(ground.size, ground.bodies, ground.feet, rings)
        answers = count_answers(changed)
        expect answers == 1 or solve(changed) is none
        seen.add(min(answers, 2))
      }
    }
  }

  expect seen == Set.of([0, 1, 2])
}
