import ./helpers { spot, tangle_of, two_crabs }
import ./chart

test "a foot that doesn't fit is refused, with the reason" {
  var attempt = tangle_of(two_crabs(), "coral:A5")
  expect attempt.assign(:sky, spot("D3")) fails :not_in_line
  expect attempt.refusal(:coral, spot("E3")) == :blocked(spot("D3"))
  expect attempt.assign(:coral, spot("C5")) fails :used_up(2)
  expect attempt.assign(:coral, spot("A1")) fails :not_on_seabed
  expect attempt.assign(:kelp, spot("C5")) fails :not_on_seabed
}

test "a body blocks a leg, and a reach has to be on the list" {
  attempt = Tangle(chart.parse("""
    C S . *  | 3 | 1
    . * . .
    . . . .
    . . . .
    """))
  expect attempt.refusal(:coral, spot("D1")) == :blocked(spot("B1"))
  expect attempt.refusal(:sky, spot("D1")) == :not_listed(2)
}

test "a crab that loses a foot to another gets its leg back" {
  attempt = tangle_of(two_crabs(), "coral:C5 sky:C5")
  expect attempt.owner(spot("C5")) == :sky
  expect attempt.spare(:coral, 2) == 1 and attempt.spare(:sky, 4) == 0
}

test "one leg fills just one of two equal numbers" {
  ground = chart.parse("""
    C . *  | 1 2 2
    . * .
    * . .
    """)
  var attempt = tangle_of(ground, "coral:A3")
  expect attempt.slots(ground.bodies[0]).map(slot => slot.is_filled) == [false, true, false]
  attempt.release(spot("A3"))
  expect attempt.slots(ground.bodies[0]).all(slot => not slot.is_filled)
}

test "a crab can be moved up or down the ranking" {
  var attempt = Tangle(chart.parse("C S K | | |\n. . .\n. . ."))
  attempt.move_rank(0, 2)
  expect attempt.ranking == [:sky, :kelp, :coral]
  attempt.move_rank(1, 0)
  expect attempt.ranking == [:kelp, :sky, :coral]
}
