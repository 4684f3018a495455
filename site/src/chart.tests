import ./helpers { spot }

test "a chart gives its bodies, feet and rings" {
  parsed = parse("""
    . S . K  | 2 | 2 3
    C c . *  | 3
    . * . .
    * . . *
    """)
  expect parsed.size == 4
  expect parsed.bodies == [
    Body { crab: :coral, at: spot("A2"), reaches: [3] },
    Body { crab: :sky, at: spot("B1"), reaches: [2] },
    Body { crab: :kelp, at: spot("D1"), reaches: [2, 3] },
  ]
  expect parsed.feet == [spot("D2"), spot("B3"), spot("A4"), spot("D4")]
  expect parsed.rings == [Ring { at: spot("B2"), top: :coral }]
}
