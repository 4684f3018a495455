import json
import random
import test_tabs { BrowserTab, css, open_tab }
import ./helpers { tangle_of }
import ./page_steps {
  body, choose_tile, foot, give, leg_count, open_seabed, ranking, saved_games, solve_first_seabed,
  take_hints, wait_for_crabs,
}

with test_tabs

test "each seabed keeps its own legs and ranking through a reload" {
  tab = open_tab("/?seabed=4")
  give(tab, "kelp", "H5 B7")
  tab.click("Make Kelp taller")
  tab.visit("/?seabed=1")
  expect leg_count(tab) == 0
  tab.visit("/?seabed=4")
  tab.reload()
  expect leg_count(tab) == 2 and tab.name_of(foot("B7")) == "Kelp's foot at B7"
  expect ranking(tab) == ["Coral", "Kelp", "Sky"]
}

test "a solved seabed stays ticked, and the next visit begins after it" {
  tab = open_tab("/")
  solve_first_seabed(tab)
  tab.click("Start over")
  later = open_tab("/")
  expect later.texts(css("h2")) == ["Three's a Crowd"]
  later.click("Seabeds")
  expect later.texts(css(".tile:has(.solved) span")) == ["1. After You"]
}

test "two tabs on one seabed don't erase each other's moves" {
  (one, other) = (open_tab("/"), open_tab("/"))
  give(one, "coral", "D1")
  give(other, "sky", "C1")
  expect one.is_disabled("Undo")
  give(one, "coral", "G3")
  expect leg_count(one) == 3 and leg_count(other) == 3
}

fn stored_progress(tab: BrowserTab) -> Progress {
  text = saved_games(tab) else return Progress()
  json.try_decode<Progress>(text) else panic("the page saved something that can't be read")
}

// Saves a seabed's game as another tab would, without this one hearing of it.
fn save_unheard(tab: BrowserTab, at: Place, played: Tangle) {
  var kept = stored_progress(tab)
  kept.record(at, played)
  tab.store(:local, "progress", json.encode(kept), is_heard: false)
}

test "a tab that missed another's moves catches up, and doesn't erase them" {
  tab = open_tab("/")
  give(tab, "coral", "D1")
  save_unheard(tab, :level(1), tangle_of(tour.levels[0].seabed, "coral:D1 sky:C1 sky:G1"))
  tab.click(foot("G3"))
  expect leg_count(tab) == 3 and tab.name_of(foot("G1")) == "Sky's foot at G1"
}

test "a missed save of another seabed costs this one no move and no history" {
  tab = open_tab("/")
  give(tab, "coral", "D1")
  save_unheard(tab, :level(4), tangle_of(tour.levels[3].seabed, "kelp:H5"))
  tab.click(foot("G3"))
  expect leg_count(tab) == 2 and tab.is_enabled("Undo")
}

type Turn = hint | undo | redo | other_tab_here | other_tab_elsewhere

// The game that's saved for a seabed of the tour, once it has taken one more hint.
fn played_on(tab: BrowserTab, number: Int) -> Tangle {
  var other = Play(stored_progress(tab).restore(:level(number), tour.levels[number - 1].seabed))
  for _ in 0..2 { other.make(:hint) }
  other.attempt
}

test "whatever a tab fails to hear, no tab's move is lost" {
  set_time_limit(120s)
  (ground, far_ground) = (tour.levels[1].seabed, tour.levels[3].seabed)
  var rng = random.new(each(0..8)), expected = Play(Tangle(ground)), far = Tangle(far_ground)
  var missed: Tangle? = none
  tab = open_tab("/?seabed=2")
  for _ in 0..30 {
    (key, move) = match Turn.all[rng.below(Turn.all.size)] {
      :hint => ("h", Move.hint)
      :undo => ("ctrl+z", Move.undo)
      :redo => ("ctrl+shift+z", Move.redo)
      :other_tab_here => {
        latest = played_on(tab, 2)
        save_unheard(tab, :level(2), latest)
        if latest != expected.attempt { missed = latest }
        continue
      }
      :other_tab_elsewhere => {
        far = played_on(tab, 4)
        save_unheard(tab, :level(4), far)
        continue
      }
    }

    // A hint takes two presses. A move that was aimed at an old tangle only brings up the new one.
    for _ in 0..if move == :hint { 2 } else { 1 } {
      tab.press(key)
      if missed.take() is some(latest) { expected = Play(latest) } else { expected.make(move) }
    }

    expect stored_progress(tab).restore(:level(2), ground) == expected.attempt
    expect stored_progress(tab).restore(:level(4), far_ground) == far
    expect tab.texts(css(".tally strong"))[0] == "{expected.attempt.legs.size} of 12"
    expect tab.is_enabled("Undo") == expected.history.can_undo()
  }
}

test "saved legs that break the rules are left out" {
  tab = open_tab("/")
  legs = `[{"crab":"sky","foot":{"x":3,"y":0}},{"crab":"sky","foot":{"x":2,"y":0}}]`
  rest = `"ranking":["pearl","sky","sky"],"was_solved":false`
  tab.store(:local, "progress", `{"seabeds":{"1":{"legs":` + "{legs},{rest}" + `}}}`)
  tab.reload()
  expect leg_count(tab) == 1 and tab.name_of(foot("C1")) == "Sky's foot at C1"
  expect ranking(tab) == ["Sky", "Coral"]
}

test "the game goes on when the browser can't save" {
  tab = open_tab("/")
  tab.set_storage_full(true)
  give(tab, "coral", "D1 G3")
  expect leg_count(tab) == 2
}

test "moves that couldn't be saved are kept, and are saved once there's room" {
  tab = open_tab("/")
  give(tab, "coral", "D1")
  tab.set_storage_full(true)
  tab.click(foot("G3"))
  choose_tile(tab, "4. Over and Under")
  give(tab, "kelp", "H5")
  tab.set_storage_full(false)
  tab.click(foot("B7"))
  for number in [1, 4] { expect leg_count(open_tab("/?seabed={number}")) == 2 }
}

// No proof follows a seabed from the worker to the page.
test "the page shows the very seabed that was generated for its address" {
  set_time_limit(120s)
  depth = each(Depth.all)
  ground = generator.generate(depth.recipe, 2)
  tab = open_seabed("{depth.name}-2")
  expect tab.count(css(".body")) == ground.bodies.size
  expect tab.count(css(".foot")) == ground.feet.size
  expect tab.count(css(".ring")) == ground.rings.size
  for it in ground.bodies {
    needs = it.reaches.map(reach => "{reach}")
    expect tab.name_of(body(it.crab.name))
      == "{it.crab.label} at {it.at.label()} needs {needs.join(", ")}"
    expect tab.texts(css("#body-{it.crab.name} .reach")) == needs
  }

  for it in ground.feet { expect tab.count(foot(it.label())) == 1 }
  for it in ground.rings {
    expect tab.count(css("#ring-{it.at.label()}.crab-{it.top.name}")) == 1
  }
}

test "a wild seabed's game comes back, and isn't given to another seed" {
  ground = generator.generate(Depth.shallows.recipe, 2)
  tab = open_seabed("shallows-2")
  take_hints(tab, ground.feet.size)
  for (seed, legs) in [(3, 0), (2, ground.feet.size)] {
    tab.visit("/?seabed=shallows-{seed}")
    tab.reload()
    wait_for_crabs(tab)
    expect tab.count(css(".body")) == 4 and leg_count(tab) == legs
  }
}
