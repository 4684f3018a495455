import ./exhaustive { count_answers }

test "a place reads back from its id" (it: Place) { expect parse(it.id()) == it }

test "an id that names no seabed is refused" {
  expect parse(each("", "0", "13", "-1", "reef", "reef-", "reef--1", "pond-1", "reef-99999999999"))
    is none
}

test "each depth gives seabeds that have one answer" {
  set_time_limit(120s)
  for depth in Depth.all {
    for seed in 0..5 {
      expect count_answers(generator.generate(depth.recipe, seed)) == 1
    }
  }
}

test "a link that has been shared still leads to the same crabs" {
  ground = generator.generate(Depth.reef.recipe, 5150)
  expect ground.marks.map(mark => mark.at.label()).join(" ") == "G2 H4 C7 E8"
  expect ground.feet.map(foot => foot.label()).join("")
    == "A1C1D1F1G1H1I1A2A3H3I3I4A6B7J7B8D8C9D9E9F10G10I10J10"
}
