import ./deduce
import ./tour

fn solved(level: Int) -> Tangle {
  deduce.solve(tour.levels[level].seabed)?.solved else panic("unsolved")
}

test "the walk starts from the player's own legs" {
  attempt = solved(each(0..12))
  legs = plan(attempt).flat_map(walker => walker.pose(0.0).legs)
  expect legs.size == attempt.legs.size
  for leg in attempt.legs {
    expect legs.has(point.straight_leg(point.of(leg.hip), point.of(leg.foot)))
  }
}

test "no crab leaves before a taller one, or stands as high" {
  attempt = solved(each(0..12))
  walkers = plan(attempt)
  expect walkers.map(it => it.crab) == attempt.ranking
  for i in 1..walkers.size {
    expect walkers[i - 1].delay < walkers[i].delay and walkers[i - 1].height > walkers[i].height
  }
}

test "every crab is out of the picture within twelve seconds" {
  attempt = solved(each(0..12))
  walkers = plan(attempt)
  (near, far) = (-point.named_margin, point.picture_width(attempt.seabed.size) - point.named_margin)
  expect duration(walkers) < 12.0
  for leg in walkers.flat_map(walker => walker.pose(duration(walkers)).legs) {
    for at in [leg.hip, leg.knee, leg.ankle, leg.foot] {
      expect not (near < at.x < far and near < at.y < far)
    }
  }
}
