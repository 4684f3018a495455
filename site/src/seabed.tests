import ./helpers { spot, two_crabs }

// The bodies are at C1 and A3, the ring is at C3, and the feet are at D3, E3, A5 and C5.
const sample = two_crabs()

test "a foot can't be moved onto a body, a ring or another foot, or off the grid" {
  label = each("B2", "C1", "C3", "E3", "F1", "A6")
  moved = Seabed.of(5, sample.bodies, sample.feet[1..] + [spot(label)], sample.rings)
  expect (moved is not none) == (label == "B2")
}

test "two rings can't share a spot, and nor can two bodies" {
  second = Ring { at: spot("C3"), top: :coral }
  expect Seabed.of(5, sample.bodies, sample.feet, sample.rings + [second]) is none
  kelp = Body { crab: :kelp, at: spot("C1"), reaches: [] }
  expect Seabed.of(5, sample.bodies + [kelp], sample.feet, sample.rings) is none
}

test "a crab can't have two bodies" {
  added = Body { crab: each(Crab.kelp, :sky), at: spot("A1"), reaches: [] }
  ground = Seabed.of(5, sample.bodies + [added], sample.feet, sample.rings)
  expect (ground is not none) == (added.crab == :kelp)
}

test "there can't be a foot too few or too many" {
  expect Seabed.of(5, sample.bodies, sample.feet[1..], sample.rings) is none
  expect Seabed.of(5, sample.bodies, sample.feet + [spot("E4")], sample.rings) is none
}
