import ./helpers { sketch_of, spot, the_pair }

fn leg(crab: Crab, hip: Str, foot: Str) -> Leg { Leg { crab, hip: spot(hip), foot: spot(foot) } }

test "an empty grid and the pair keep the rules" {
  expect Sketch {}.size == 9 and Sketch {}.fault() is none
  expect the_pair().fault() is none
}

test "the grid is 7 to 12 wide, and holds everything" {
  size = each(5..=14)
  expect (Sketch { size }.fault() is none) == [7, 8, 9, 10, 11, 12].has(size)
  expect sketch_of(7, "coral H1").fault() == :off_grid(spot("H1"))
  expect sketch_of(7, "coral A1 A8").fault() == :off_grid(spot("A8"))
}

test "a crab has one body, and up to six straight legs of 2 to 7 steps" {
  expect sketch_of(9, "coral A1, coral C3").fault() == :two_bodies(:coral)
  expect sketch_of(9, "coral A1 C1 H8").fault() is none
  expect sketch_of(9, "coral A1 B1").fault() == :wrong_reach(leg(:coral, "A1", "B1"))
  expect sketch_of(9, "coral A1 I9").fault() == :wrong_reach(leg(:coral, "A1", "I9"))
  expect sketch_of(9, "coral A1 C2").fault() == :not_in_line(leg(:coral, "A1", "C2"))
  expect sketch_of(9, "coral C3 A1 C1 E1 A3 E3 A5").fault() is none
  expect sketch_of(9, "coral C3 A1 C1 E1 A3 E3 A5 C5").fault() == :too_many_legs(:coral)
  expect Sketch { legs: [leg(:sky, "A1", "A3")] }.fault() == :no_body(leg(:sky, "A1", "A3"))
}

test "nothing shares a spot, and no leg passes over a body or a foot" {
  long = leg(:coral, "A1", "G1")
  expect sketch_of(9, "coral A1 C1, sky C3 C1").fault() == :shared_spot(spot("C1"))
  expect sketch_of(9, "coral A1 G1, sky D1").fault() == :blocked(long, spot("D1"))
  expect sketch_of(9, "coral A1 G1, sky D3 D1").fault() == :blocked(long, spot("D1"))
}

test "no body or foot stands in the eight spots around a body" {
  at = each("C3", "D3", "E3", "C4", "E4", "C5", "D5", "E5")
  coral = Stand { crab: :coral, at: spot("D4") }
  expect sketch_of(9, "coral D4, sky {at}").fault() == :crowded(coral, spot(at))
  expect sketch_of(9, "coral D4, sky E8 E5").fault() == :crowded(coral, spot("E5"))
}

test "a ring goes where legs cross, at a body's corner but not at its side" {
  crabs = "coral D4 H4 H8, sky E1 E8"
  expect sketch_of(9, crabs, rings: "E5").fault() is none
  expect sketch_of(9, crabs, rings: "E4").fault() is :ring_at_side(_, _)
  ring = each("F4", "A9")
  expect sketch_of(9, crabs, rings: ring).fault() == :no_crossing(spot(ring))
}
