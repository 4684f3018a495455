import ./grid { Spot }

// Each pair is a crab and one that it passes over. The crossings are numbered by their column.
fn crossings_of(pairs: [(Crab, Crab)]) -> List<Crossing> {
  List.filled_by(pairs.size, i => Crossing {
    at: Spot { x: i, y: 0 },
    over: pairs[i].0,
    under: pairs[i].1,
  })
}

fn circles_of(pairs: [(Crab, Crab)]) -> List<List<Int>> {
  find_all(crossings_of(pairs)).map(circle => circle.map(it => Int(it.at.x)))
}

test "two ways down to one crab aren't a circle" {
  expect circles_of([]).is_empty()
  expect circles_of([(:coral, :sky), (:sky, :kelp), (:coral, :kelp)]).is_empty()
}

test "a circle is given in order, without the crossings that only lead to it" {
  expect circles_of([(:amber, :coral), (:coral, :sky), (:kelp, :coral), (:sky, :kelp)])
    == [[1, 3, 2]]
}

test "separate circles are all found" {
  expect circles_of([(:coral, :sky), (:kelp, :rose), (:sky, :coral), (:rose, :kelp)])
    == [[0, 2], [1, 3]]
}

test "the short way round comes before the long one" {
  expect circles_of([(:coral, :sky), (:sky, :kelp), (:kelp, :coral), (:sky, :coral)])
    == [[0, 3], [1, 2, 0]]
}

test "there's a circle just when the crabs can't be lifted off one at a time" (
  pairs: List<(Crab, Crab)>,
) {
  crossings = crossings_of(pairs.filter(((over, under)) => over != under).first_items(12))
  var left = copy crossings
  for _ in Crab.all {
    left = left.filter(it => left.any(other => other.under == it.over))
  }

  expect find_all(crossings).is_empty() == left.is_empty()
}
