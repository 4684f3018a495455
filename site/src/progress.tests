import random
import ./deduce
import ./helpers { pair_code, tangle_of, two_crabs }
import ./place { Depth }

// The claims stop at the Progress value, and the browser is given it as JSON.
test "every seabed's game comes back through JSON" {
  answers = tour.levels.filter_map(it => deduce.solve(it.seabed)?.solved)
  (wild, begun) = (Place.wild(:trench, u32.max_value()), tangle_of(two_crabs(), "sky:E3 coral:C5"))
  var kept = Progress()
  kept.record(wild, begun)
  for i, answer in answers { kept.record(:level(i + 1), answer) }

  loaded = json.decode<Progress>(json.encode(kept))
  expect loaded.restore(wild, two_crabs()) == begun and not loaded.was_solved(wild)
  for i, answer in answers {
    expect loaded.restore(:level(i + 1), answer.seabed) == answer
  }

  expect loaded.first_unsolved() is none
}

fn listed(kept: Progress) -> List<(Place, Int)> {
  kept.unfinished().map(it => (it.at, it.leg_count))
}

test "the unfinished games match a plain list, with the latest change at its front" {
  ground = two_crabs()
  answer = deduce.solve(ground)?.solved else panic("this seabed has an answer")
  tangles = ["", "sky:E3", "coral:D3", "sky:E3 coral:C5"].map(legs => tangle_of(ground, legs))
  places = List.filled_by(18, i => Place.wild(Depth.all[i % 3], u32(i / 3)))
    + [Place.level(1), Place.homemade(pair_code)]
  var rng = random.new(each(0..5)), kept = Progress(), was_crowded = false
  var games = List<(Place, Int)>(), solved = List<Place>()
  for _ in 0..200 {
    at = places[rng.below(places.size)]
    attempt = if rng.below(30) == 0 { answer } else { tangles[rng.below(tangles.size)] }
    kept.record(at, attempt)
    kept = json.decode<Progress>(json.encode(kept))

    games.retain(game => game.0 != at)
    games.insert(0, (at, attempt.legs.size))
    if attempt == answer { solved.push(at) }
    open = games.filter(game => game.0 != :level(1) and game.1 > 0 and not solved.has(game.0))
    expect listed(kept) == open[..min(open.size, 6)]
    was_crowded = was_crowded or open.size > 6
  }

  expect was_crowded and not solved.is_empty()
}

// Gives each id one leg, as the page saved it before it kept the games' order.
fn old_save(ids: [Str]) -> Progress {
  game =
    `{"legs":[{"crab":"sky","foot":{"x":4,"y":2}}],"ranking":["sky","coral"],"was_solved":false}`
  json.decode<Progress>(`{"seabeds":{` + ids.map(id => "\"{id}\":{game}").join(",") + `}}`)
}

test "games from before the order was kept come back, and keep their order after the newer ones" {
  var kept = old_save(["reef-9", "trench-1", "reef-2"])
  expect listed(kept).map(game => game.0.id()) == ["reef-9", "trench-1", "reef-2"]
  kept.record(:wild(:shallows, 3), tangle_of(two_crabs(), "sky:E3"))
  kept.record(:wild(:trench, 1), tangle_of(two_crabs(), "sky:C5"))
  loaded = json.decode<Progress>(json.encode(kept))
  expect listed(loaded).map(game => game.0.id()) == ["trench-1", "shallows-3", "reef-9", "reef-2"]
  restored = loaded.restore(:wild(:reef, 9), two_crabs())
  expect restored.legs == tangle_of(two_crabs(), "sky:E3").legs
  expect restored.ranking == [:sky, :coral]
}

test "a game that no address leads to isn't listed" {
  expect listed(old_save(["pond-1", "reef-05", "reef-5", ""])) == [(Place.wild(:reef, 5), 1)]
}
