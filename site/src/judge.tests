import ./chart
import ./helpers { spot, tangle_of, two_crabs }

test "a ring needs both of its legs, and then the right ranking" {
  ring = two_crabs().rings[0]
  expect ring_state(tangle_of(two_crabs(), "sky:C5"), ring) == :uncrossed
  expect ring_state(tangle_of(two_crabs(), "coral:D3"), ring) == :uncrossed

  var attempt = tangle_of(two_crabs(), "sky:C5 coral:D3")
  expect crossings(attempt.legs, [ring]) == [Crossing { at: spot("C3"), over: :sky, under: :coral }]
  expect ring_state(attempt, ring) == :upside_down
  attempt.move_rank(1, 0)
  expect ring_state(attempt, ring) == :right
}

test "a seabed is solved only with every leg placed and the crabs in order" {
  var attempt = tangle_of(two_crabs(), "sky:C5 sky:E3 coral:D3 coral:A5")
  expect not is_solved(attempt)
  attempt.move_rank(1, 0)
  expect is_solved(attempt)
  attempt.release(spot("A5"))
  expect not is_solved(attempt)
}

test "where three legs meet, the ring's crab has to be over both of the others" {
  ground = chart.parse("""
    C S .  | 2 | 2
    K s *  | 2
    . * *
    """)
  var attempt = tangle_of(ground, "coral:C3 sky:B3 kelp:C2")
  expect crossings(attempt.legs, ground.rings).map(it => it.under) == [:coral, :kelp]
  expect not is_solved(attempt)
  attempt.move_rank(1, 0)
  expect is_solved(attempt)
}
