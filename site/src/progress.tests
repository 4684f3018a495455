import ./deduce
import ./helpers { tangle_of, two_crabs }

// The claims stop at the Progress value, and the browser is given it as JSON.
test "every seabed's game comes back through JSON" {
  answers = tour.levels.filter_map(it => deduce.solve(it.seabed)?.solved)
  (wild, begun) = (Place.wild(:trench, u32.max_value()), tangle_of(two_crabs(), "sky:E3 coral:C5"))
  var kept = Progress()
  kept.record(wild, begun)
  for i, answer in answers { kept.record(:level(i + 1), answer) }

  loaded = json.decode<Progress>(json.encode(kept))
  expect loaded.restore(wild, two_crabs()) == begun and not loaded.was_solved(wild)
  for i, answer in answers {
    expect loaded.restore(:level(i + 1), answer.seabed) == answer
  }

  expect loaded.first_unsolved() is none
}
