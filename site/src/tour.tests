import ./deduce
import ./exhaustive { count_answers }

test "every seabed of the tour has exactly one answer" {
  for it in levels { expect count_answers(it.seabed) == 1 }
}

test "none takes a guess, and heights settle feet from the fourth on" {
  height_steps = levels.map(it => {
    solution = deduce.solve(it.seabed) else panic("this seabed takes a guess")
    solution.steps.count(step => not step.rivals.is_empty())
  })

  expect height_steps == [0, 0, 0, 1, 1, 1, 1, 1, 2, 2, 2, 2]
}
