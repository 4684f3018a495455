import ./deduce
import ./generator
import ./helpers { draft_of, random_draft, sketch_of, the_pair }
import ./place { Depth }
import ./tour

test "the pair is the first seabed's answer" {
  drawn = of(draft_of(the_pair()))
  expect drawn.seabed == tour.levels[0].seabed and drawn.ranking == [:sky, :coral]
}

test "a ring has the color of the tallest crab that's there" {
  crabs = "sky G7, pearl B2 E5, kelp F2 C5, rose D1 D6"
  var made = draft_of(sketch_of(7, crabs, rings: "D4"))
  expect of(made).seabed.rings.map(it => it.top) == [:pearl]
  made.apply(:rank(:pearl, 3))
  expect of(made).seabed.rings.map(it => it.top) == [:kelp]
}

test "whatever is drawn is an answer, and leads back to its draft" {
  drawn = of(random_draft(each(0..40)))
  expect judge.is_solved(drawn) and as_draft(drawn).map(made => of(made)) == drawn
}

test "the answers of the tour and of wild seabeds all keep the workshop's rules" {
  set_time_limit(120s)
  wild = Depth.all.flat_map(it => List.filled_by(5, seed => generator.generate(it.recipe, seed)))
  for ground in tour.levels.map(it => it.seabed) + wild {
    solved = deduce.solve(ground)?.solved else panic("it has an answer")
    expect as_draft(solved).map(made => of(made)) == solved
  }
}
