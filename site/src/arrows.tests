import ./circles
import ./helpers { tangle_of }
import ./tour

fn expect_clear(arrow: Arrow, from: Spot, to: Spot, ground: Seabed) {
  (start, end) = (arrow.trail[0], arrow.trail[arrow.trail.size - 1])
  expect (start.distance_to(point.of(from)) - 30.0).abs() < 0.01
  expect (end.distance_to(point.of(to)) - 38.0).abs() < 0.01
  expect arrow.length >= 78.0
  far_side = F64(ground.size - 1) * 60.0 + 56.0
  expect arrow.trail.all(it => -56.0 < min(it.x, it.y) and max(it.x, it.y) < far_side)

  // A blamed ring is circled at 29, and the arrow is 4.5 wide.
  for ring in ground.rings.filter(it => it.at != from and it.at != to) {
    expect arrow.trail.all(it => it.distance_to(point.of(ring.at)) > 35.0)
  }
}

test "on the fifth seabed, the three arrows keep clear of the other rings and of each other" {
  ground = tour.levels[4].seabed
  attempt = tangle_of(ground, "kelp:I5 sky:I6 sky:A2 amber:A1 amber:I3")
  laid = lay_out(circles.find_all(judge.crossings(attempt.legs, ground.rings)), ground)
  expect laid.size == 3
  for ends, arrow in laid {
    expect_clear(arrow, ends.0, ends.1, ground)
    for other_ends, other in laid {
      if other_ends != ends { expect arrow.touches(other.trail, 18.0) == 0 }
    }
  }
}

test "there and back between any two rings of the tour, the arrows keep clear of the rest" {
  set_time_limit(120s)
  ground = each(tour.levels).seabed
  for i, one in ground.rings {
    for other in ground.rings[..i] {
      circle = [one, other].map(it => Crossing { at: it.at, over: it.top, under: it.top })
      for ends, arrow in lay_out([circle], ground) { expect_clear(arrow, ends.0, ends.1, ground) }
    }
  }
}
