import random
import ./helpers { draft_of, sketch_of, spot, the_pair }

fn use(edit bench: Bench, tool: Tool, spots: Str) {
  bench.make(:choose(tool))
  for label in spots.words() { bench.make(:choose_spot(spot(label))) }
}

test "a crab's tool stands it, stretches its legs and lifts them, and the ring's does as much" {
  var bench = Bench(Draft())
  bench.make(:change(:resize(7)))
  use(edit bench, :crab(:sky), "C5 E7 A5 F5 C1 G1 A5")
  use(edit bench, :crab(:coral), "D3 D1 A3 G3 D7")
  use(edit bench, :ring, "D6 D6 D6")
  expect bench.made.drawn == the_pair()
}

test "choosing a body chooses its crab, unless another is being stood" {
  var bench = Bench(draft_of(the_pair()))
  use(edit bench, each(Tool.nothing, Tool.ring, Tool.crab(:sky), Tool.crab(:coral)), "D3")
  expect bench.tool == :crab(:coral) and not bench.history.can_undo()
  use(edit bench, :crab(:kelp), "D3")
  expect bench.tool == :crab(:kelp) and bench.refusal == :shared_spot(spot("D3"))
}

test "a tool never takes away another's foot or a ring, but an empty hand does" {
  var bench = Bench(draft_of(the_pair()))
  use(edit bench, :crab(:sky), "A3 D6")
  use(edit bench, :ring, "A3")
  expect bench.made.drawn == the_pair() and not bench.history.can_undo()
  use(edit bench, :nothing, "A3 D6 B2")
  expect bench.made.drawn == sketch_of(7, "sky C5 E7 F5 C1 G1, coral D3 D1 G3 D7")
}

test "a leg that's dropped on its own crab's body or foot changes nothing" {
  var bench = Bench(draft_of(the_pair()))
  bench.make(:drop_leg(:coral, spot(each("D3", "A3"))))
  expect bench.made.drawn == the_pair() and bench.refusal is none
}

test "the openings are the spots where the tool wouldn't be refused" {
  // The pair's four other crossings are all at a body's side.
  var bench = Bench(draft_of(Sketch { ..the_pair(), rings: [] }))
  bench.make(:choose(:ring))
  expect bench.openings() == ["D6"].map(spot)
  bench.make(:choose(:crab(:coral)))
  expect bench.openings() == ["B1", "F1", "A6"].map(spot)
}

test "Undo and Redo match a plain list of the edits" {
  var rng = random.new(each(0..5)), bench = Bench(Draft()), versions: List<Sketch> = [Sketch {}]
  var now = 0
  for _ in 0..1500 {
    (crab, at) = (Crab.all[rng.below(4)], Spot { x: rng.below(9), y: rng.below(9) })
    match rng.below(100) {
      0 => bench.make(:start_over)
      1 => expect bench.adopt(draft_of(the_pair()), copy bench.made)
      2..=4 => bench.make(:change(:resize(6 + rng.below(8))))
      5..=8 => bench.make(:change(:rank(crab, rng.below(4))))
      9..=16 => {
        bench.make(:undo)
        now = max(now - 1, 0)
        expect bench.made.drawn == versions[now]
      }
      17..=24 => {
        bench.make(:redo)
        now = min(now + 1, versions.size - 1)
        expect bench.made.drawn == versions[now]
      }
      25..=29 => bench.make(:erase(at))
      30..=33 => bench.make(:choose(:ring))
      34..=44 => bench.make(:choose(:crab(crab)))
      45..=54 => bench.make(:drop_leg(crab, at))
      55..=58 => {
        bench.type_title(" {"W".repeat(rng.below(4) * 7)}")
        bench.settle_box(:pause)
      }
      else => bench.make(:choose_spot(at))
    }

    if bench.made.drawn != versions[now] {
      now += 1
      versions.truncate(now)
      versions.push(bench.made.drawn)
    }

    expect bench.made.drawn == versions[now]
    expect bench.history.can_undo() == (now > 0)
    expect bench.history.can_redo() == (now < versions.size - 1)
  }
}
