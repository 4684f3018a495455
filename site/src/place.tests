import ./exhaustive { count_answers }

test "a place reads back from its id" (it: Place) { expect parse(it.id()) == it }

test "an id that names no seabed is refused" {
  expect parse(each("", "0", "13", "-1", "reef", "reef-", "reef--1", "pond-1", "reef-99999999999"))
    is none
}

test "each depth gives seabeds that have one answer" {
  set_time_limit(120s)
  for depth in Depth.all {
    for seed in 0..5 {
      expect count_answers(generator.generate(depth.recipe, seed)) == 1
    }
  }
}
