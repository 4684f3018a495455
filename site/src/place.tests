import ./exhaustive { count_answers }
import ./helpers { pair_code }

test "a place reads back from its id" (it: Place) { expect parse(it.id()) == it }

test "an id that names no seabed is refused" {
  expect parse(each("", "0", "13", "-1", "reef", "reef-", "reef--1", "pond-1", "reef-99999999999"))
    is none
}

test "each depth gives seabeds that have one answer" {
  set_time_limit(120s)
  for depth in Depth.all {
    for seed in 0..5 {
      expect count_answers(generator.generate(depth.recipe, seed)) == 1
    }
  }
}

table pinned_rings(depth: Depth) -> Str {
  :shallows => "F2 G2 F8"
  :reef     => "G2 H4 C7 E8"
  :trench   => "H3 I5 C6 K7 H8 G9"
}

table pinned_feet(depth: Depth) -> Str {
  :shallows => "F1G1A2I2A4B4D4I4A6I6I7D8C9D9F9G9"
  :reef     => "A1C1D1F1G1H1I1A2A3H3I3I4A6B7J7B8D8C9D9E9F10G10I10J10"
  :trench   => "B1D1E1F1D2H2I2I3H4I4L4A5B5C5L5G6L6A7B7L7A8L8A9J9K9A10E10I10A11C11I11D12I12L12"
}

test "a link that has been shared still leads to the same crabs" {
  set_time_limit(120s)
  depth = each(Depth.all)
  ground = generator.generate(depth.recipe, 5150)
  expect ground.rings.map(ring => ring.at.label()).join(" ") == pinned_rings(depth)
  expect ground.feet.map(foot => foot.label()).join("") == pinned_feet(depth)
}

test "a titled link that has been shared still leads to the same seabed and title" {
  (pair, shared) = (Place.homemade(pair_code), "made-AABFAABiAABi.{pair_code}")
  expect pair.link_id("Ebb") == shared and parse_link(shared) == (pair, "Ebb")
  expect pair.link_id(none) == "made-{pair_code}"
}

test "a titled link that's cut short anywhere opens nothing" {
  whole = Place.homemade(pair_code).link_id(each("Low Tide", "1-2.3", "🦀🦀"))
  for size in 0..=whole.size {
    opens = match parse_link(whole[..size]) {
      some((:homemade(code), _)) => link.open(code) is not none
      some(_) => true
      none => false
    }

    expect opens == (size == whole.size)
  }
}

test "only a homemade seabed's link has a title, and never an empty one or two" {
  expect parse_link(
    each("made-.{pair_code}", "made-AABX.AABX.{pair_code}", "reef-AABX.5", "AABX.5")
  ) is none
}
