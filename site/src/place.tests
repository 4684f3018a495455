import ./exhaustive { count_answers }

test "a place reads back from its id" (it: Place) { expect parse(it.id()) == it }

test "an id that names no seabed is refused" {
  expect parse(each("", "0", "13", "-1", "reef", "reef-", "reef--1", "pond-1", "reef-99999999999"))
    is none
}

test "each depth gives seabeds that have one answer" {
  set_time_limit(120s)
  for depth in Depth.all {
    for seed in 0..5 {
      expect count_answers(generator.generate(depth.recipe, seed)) == 1
    }
  }
}

table pinned_marks(depth: Depth) -> Str {
  :shallows => "F2 G2 F8"
  :reef     => "G2 H4 C7 E8"
  :trench   => "H3 I5 C6 K7 H8 G9"
}

table pinned_feet(depth: Depth) -> Str {
  :shallows => "F1G1A2I2A4B4D4I4A6I6I7D8C9D9F9G9"
  :reef     => "A1C1D1F1G1H1I1A2A3H3I3I4A6B7J7B8D8C9D9E9F10G10I10J10"
  :trench   => "B1D1E1F1D2H2I2I3H4I4L4A5B5C5L5G6L6A7B7L7A8L8A9J9K9A10E10I10A11C11I11D12I12L12"
}

test "a link that has been shared still leads to the same crabs" {
  set_time_limit(120s)
  depth = each(Depth.all)
  ground = generator.generate(depth.recipe, 5150)
  expect ground.marks.map(mark => mark.at.label()).join(" ") == pinned_marks(depth)
  expect ground.feet.map(foot => foot.label()).join("") == pinned_feet(depth)
}
