import ./helpers { spot }

expect Spot { x: 2, y: 9 }.label() == "C10"

test "a diagonal step counts as one" {
  expect steps_between(spot("B2"), spot("E5")) == 3
  expect steps_between(spot("E2"), spot("A2")) == 4
}

test "a knight's move isn't straight" {
  expect are_in_line(spot("D1"), spot("A4"))
  expect not are_in_line(spot("A1"), spot("B3"))
  expect not are_in_line(spot("A1"), spot("A1"))
}

test "the spots between two others are those that a walk steps on" {
  spots = all_spots(6)
  for from in spots {
    for to in spots {
      var walked = List<Spot>()
      steps = if are_in_line(from, to) { steps_between(from, to) } else { 0 }
      for step in 1..steps {
        x = from.x + (to.x - from.x) / steps * step
        y = from.y + (to.y - from.y) / steps * step
        walked.push(Spot { x, y })
      }

      expect Set.of(spots.filter(it => is_between(it, from, to))) == Set.of(walked)
    }
  }
}
