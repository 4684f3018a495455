import ./helpers { draft_of, random_draft, sketch_of, spot, the_pair }
import ./sketch { Fault }

fn coral_to(foot: Str) -> Leg { Leg { crab: :coral, hip: spot("D3"), foot: spot(foot) } }

test "a change that would break a rule is refused with that rule, and changes nothing" {
  coral = Stand { crab: :coral, at: spot("D3") }
  (change, reason) = each(
    (Change.stretch(coral_to("E5")), Fault.not_in_line(coral_to("E5"))),
    (Change.stretch(coral_to("E4")), Fault.wrong_reach(coral_to("E4"))),
    (Change.stretch(coral_to("B3")), Fault.blocked(coral_to("A3"), spot("B3"))),
    (Change.stretch(coral_to("F5")), Fault.shared_spot(spot("F5"))),
    (
      Change.stand(Stand { crab: :kelp, at: spot("F3") }),
      Fault.blocked(coral_to("G3"), spot("F3")),
    ),
    (Change.add_ring(spot("B3")), Fault.no_crossing(spot("B3"))),
    (Change.add_ring(spot("E3")), Fault.ring_at_side(coral, spot("E3"))),
    (Change.resize(6), Fault.wrong_size),
  )

  var made = draft_of(the_pair())
  var refusal: Fault? = none
  made.apply(change) catch fault { refusal = fault }
  expect refusal == reason and made.drawn == the_pair()
}

test "the grid shrinks only once nothing would be cut off" {
  var made = draft_of(the_pair())
  made.apply(:resize(9))
  made.apply(:stretch(Leg { crab: :sky, hip: spot("C5"), foot: spot("C9") }))
  expect made.apply(:resize(8)) fails Fault.off_grid(_)
  made.apply(:lift(spot("C9")))
  made.apply(:resize(8))
  expect made.drawn == Sketch { ..the_pair(), size: 8 }
}

test "a removed crab takes its legs along, and a ring stays for as long as legs cross there" {
  var made = draft_of(sketch_of(7, "pearl B2 E5, kelp F2 C5, rose D1 D6", rings: "D4"))
  made.apply(:remove(:pearl))
  expect made.drawn == sketch_of(7, "kelp F2 C5, rose D1 D6", rings: "D4")
  made.apply(:lift(spot("D6")))
  expect made.drawn == sketch_of(7, "kelp F2 C5, rose D1")
}

test "taking something away or changing a rank is never refused, so a maker can't get stuck" {
  start = random_draft(each(0..20))
  changes = start.drawn.stands.flat_map(it => [Change.remove(it.crab), Change.rank(it.crab, 0)])
    + start.drawn.legs.map(it => Change.lift(it.foot))
    + start.drawn.rings.map(it => Change.remove_ring(it))
  for change in changes { expect changed(start.drawn, change).fault() is none }
}

test "a new crab is the shortest, until it's ranked" {
  var made = draft_of(sketch_of(7, "sky A1, kelp C1"))
  made.apply(:stand(Stand { crab: :coral, at: spot("E1") }))
  expect made.drawn == sketch_of(7, "sky A1, kelp C1, coral E1")
  made.apply(:rank(:coral, 0))
  made.apply(:rank(:coral, -1))
  expect made.drawn == sketch_of(7, "coral E1, sky A1, kelp C1")
}

test "the spaces at a title's ends are dropped before it's counted, and the rest is kept" {
  (typed, kept) = each(
    ("  Low Tide ", "Low Tide"),
    ("\u{3000}Rock, Paper, Pincers\u{a0}\t", "Rock, Paper, Pincers"),
    ("Low   Tide", "Low   Tide"),
    ("   ", ""),
  )

  var made = draft_of(Sketch { ..the_pair(), title: "Earlier" })
  made.retitle(typed)
  expect made.drawn == Sketch { ..the_pair(), title: kept }
}

test "a title that's too long is refused with its length, and changes nothing" {
  var made = draft_of(the_pair())
  expect made.retitle(" Rock, Paper, Pincers! ") fails Fault.wrong_title(21)
  expect made.drawn == the_pair()
}

test "whatever a box can hold is taken as a title, unless it's too long" (text: Text) {
  typed = text.replace("\n", " ").replace("\r", " ")
  var made = Draft(), was_refused = false
  made.retitle(typed) catch _ { was_refused = true }
  expect was_refused == (unicode.trim(typed).char_count() > 20)
}

test "only a blank draft, or the same seabed and title however it was drawn, loses nothing" {
  pair = the_pair()
  (drawn, is_lost) = each(
    (Sketch { size: 12 }, false),
    (Sketch { ..pair, legs: pair.legs.reversed() }, false),
    (Sketch { title: "Ebb" }, true),
    (sketch_of(7, "sky C5"), true),
    (Sketch { ..pair, title: "Ebb" }, true),
    (Sketch { ..pair, size: 8 }, true),
    (Sketch { ..pair, stands: pair.stands.reversed() }, true),
    (Sketch { ..pair, legs: pair.legs[..2] + pair.legs[3..] }, true),
    (Sketch { ..pair, rings: [] }, true),
  )

  expect draft_of(drawn).is_lost_to(draft_of(pair)) == is_lost
}
