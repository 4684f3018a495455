import ./answer
import ./exhaustive { count_answers }
import ./helpers { draft_of, random_draft, sketch_of, spot, the_pair }
import ./play { Play }
import ./sketch { Sketch }
import ./tour

fn on_sketch(drawn: Sketch) -> Verdict { on(answer.of(draft_of(drawn))) }

fn unsettled(labels: Str) -> Verdict { :unsettled(labels.words().list().map(spot)) }

test "a draft needs two crabs, and a leg on every crab" {
  expect on_sketch(Sketch {}) == :too_bare
  expect on_sketch(sketch_of(7, each("coral B2 D2", "coral B2 D2, sky D4"))) == :too_bare
}

test "feet that could be swapped are unsettled, even if the ranking is open too" {
  expect on_sketch(sketch_of(7, "coral B2 D2, sky D4 B4")) == unsettled("D2 B4")
}

test "a ring settles the ranking of the pair" {
  expect on_sketch(Sketch { ..the_pair(), rings: [] }) == :open(:sky, :coral)
  expect on_sketch(the_pair()) == :fair(0)
}

test "a ring doesn't rank two crabs that are both under it" {
  expect on_sketch(sketch_of(7, "pearl B2 E5, kelp F2 C5, rose D1 D6", rings: "D4"))
    == :open(:kelp, :rose)
}

test "a seabed of the tour that loses a ring has just the feet unsettled that it settled" {
  (number, ring, feet) = each((5, "B2", "G1 I3 C9"), (12, "E9", "A10 E10"))
  solved = deduce.solve(tour.levels[number - 1].seabed)?.solved else panic("it has an answer")
  var made = answer.as_draft(solved) else panic("it keeps the rules")
  expect on(answer.of(made)) is :fair(_)
  made.apply(:remove_ring(spot(ring)))
  expect on(answer.of(made)) == unsettled(feet)
}

test "the hints that need heights are those that a player would be shown" {
  set_time_limit(120s)
  ground = tour.levels[each(0, 4, 8)].seabed
  var current = Play(Tangle(ground)), count = 0
  while not judge.is_solved(current.attempt) {
    current.make(:hint)
    if current.shown_hint() is some(:place(step)) and not step.rivals.is_empty() { count += 1 }
  }

  expect on(current.attempt) == :fair(count)
}

test "the slow solver finds one answer to a fair draft, and more to an open one" {
  set_time_limit(120s)
  var seen = Set<Text>()
  for seed in 0..300 {
    drawn = answer.of(random_draft(seed))
    answers = count_answers(drawn.seabed)
    match on(drawn) {
      :too_bare => seen.add("bare")
      :unsettled(_) => seen.add("unsettled")
      :open(_, _) => seen.add(if answers > 1 { "open" } else { "wrongly open" })
      :fair(_) => seen.add(if answers == 1 { "fair" } else { "wrongly fair" })
    }
  }

  expect seen == Set.of<Text>(["bare", "unsettled", "open", "fair"])
}

test "a title has no bearing on the verdict" {
  drawn = random_draft(each(0..20)).drawn
  expect on_sketch(Sketch { ..drawn, title: "Low Tide" }) == on_sketch(drawn)
}
