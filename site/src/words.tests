import ./chart
import ./helpers { spot, tangle_of, two_crabs }
import ./play { Move }

fn status_after(attempt: Tangle, moves: [Move]) -> Text {
  var current = Play(attempt)
  for move in moves { current.make(move) }
  status(current)
}

test "a blocked leg's refusal says what's in the way" {
  expect status_after(Tangle(two_crabs()), [:drop_leg(:coral, spot("E3"))])
    == "Coral can't reach E3, since a leg can't pass over what's at D3."
}

test "a ring that's left uncrossed is named once every foot is taken" {
  ground = chart.parse("""
    * . S  | 2
    . s .
    C . *  | 2
    """)
  expect status_after(tangle_of(ground, "coral:A1 sky:C3"), [])
    == "Every foot is taken, but Sky crosses nobody at B2. Some feet have to change owners."
}

test "a hint about a length names the length and the foot" {
  expect status_after(tangle_of(two_crabs(), "sky:C5"), [:hint])
    == "Coral needs a leg of 2, and A5 is the only free foot that fits."
}
