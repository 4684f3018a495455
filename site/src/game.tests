import json
import test_tabs { BrowserTab, css, open_tab, wait }
import ./helpers { tangle_of }
import ./page_steps { body, foot, give, leg_count, place_first_seabed, ranking }

with test_tabs

test "each seabed keeps its own legs and ranking through a reload" {
  tab = open_tab("/?seabed=4")
  give(tab, "kelp", "H5 B7")
  tab.click("Make Kelp taller")
  tab.visit("/?seabed=1")
  expect leg_count(tab) == 0
  tab.visit("/?seabed=4")
  tab.reload()
  expect leg_count(tab) == 2 and tab.name_of(foot("B7")) == "Kelp's foot at B7"
  expect ranking(tab) == ["Coral", "Kelp", "Sky"]
}

test "a solved seabed stays ticked, and the next visit begins after it" {
  tab = open_tab("/")
  place_first_seabed(tab)
  tab.click("Make Sky taller")
  tab.click("Start over")
  later = open_tab("/")
  expect later.texts(css("h2")) == ["Three's a Crowd"]
  later.click("Seabeds")
  expect later.texts(css(".tile:has(.solved) span")) == ["1. After You"]
}

test "two tabs on one seabed don't erase each other's moves" {
  (one, other) = (open_tab("/"), open_tab("/"))
  give(one, "coral", "D1")
  give(other, "sky", "C1")
  expect one.is_disabled("Undo")
  give(one, "coral", "G3")
  expect leg_count(one) == 3 and leg_count(other) == 3
}

fn stored_progress(tab: BrowserTab) -> Progress {
  text = tab.stored(:local, "progress") else return Progress()
  json.try_decode<Progress>(text) else panic("the page saved something that can't be read")
}

// Saves a seabed's game as another tab would, without this one hearing of it.
fn save_unheard(tab: BrowserTab, at: Place, played: Tangle) {
  var kept = stored_progress(tab)
  kept.record(at, played)
  tab.store(:local, "progress", json.encode(kept), is_heard: false)
}

test "a tab that missed another's moves catches up, and doesn't erase them" {
  tab = open_tab("/")
  give(tab, "coral", "D1")
  save_unheard(tab, :level(1), tangle_of(tour.levels[0].seabed, "coral:D1 sky:C1 sky:G1"))
  tab.click(foot("G3"))
  expect leg_count(tab) == 3 and tab.name_of(foot("G1")) == "Sky's foot at G1"
}

test "a missed save of another seabed costs this one no move and no history" {
  tab = open_tab("/")
  give(tab, "coral", "D1")
  save_unheard(tab, :level(4), tangle_of(tour.levels[3].seabed, "kelp:H5"))
  tab.click(foot("G3"))
  expect leg_count(tab) == 2 and tab.is_enabled("Undo")
}

test "saved legs that break the rules are left out" {
  tab = open_tab("/")
  legs = `[{"crab":"sky","foot":{"x":3,"y":0}},{"crab":"sky","foot":{"x":2,"y":0}}]`
  rest = `"ranking":["pearl","sky","sky"],"was_solved":false`
  tab.store(:local, "progress", `{"seabeds":{"1":{"legs":` + "{legs},{rest}" + `}}}`)
  tab.reload()
  expect leg_count(tab) == 1 and tab.name_of(foot("C1")) == "Sky's foot at C1"
  expect ranking(tab) == ["Sky", "Coral"]
}

test "the game goes on when the browser can't save" {
  tab = open_tab("/")
  tab.set_storage_full(true)
  give(tab, "coral", "D1 G3")
  expect leg_count(tab) == 2
}

// No proof follows a seabed from the worker to the page.
test "the page shows the very seabed that was generated for its address" {
  set_time_limit(120s)
  depth = each(Depth.all)
  ground = generator.generate(depth.recipe, 2)
  tab = open_tab("/?seabed={depth.name}-2")
  wait(1s)
  expect tab.count(css(".body")) == ground.bodies.size
  expect tab.count(css(".foot")) == ground.feet.size
  expect tab.count(css(".mark")) == ground.marks.size
  for it in ground.bodies {
    needs = it.reaches.map(reach => "{reach}")
    expect tab.name_of(body(it.crab.name))
      == "{it.crab.label} at {it.at.label()} needs {needs.join(", ")}"
    expect tab.texts(css("#body-{it.crab.name} .reach")) == needs
  }

  for it in ground.feet { expect tab.count(foot(it.label())) == 1 }
  for it in ground.marks {
    expect tab.count(css("#mark-{it.at.label()}.crab-{it.top.name}")) == 1
  }
}

test "a wild seabed's game comes back, and isn't given to another seed" {
  ground = generator.generate(Depth.shallows.recipe, 2)
  tab = open_tab("/?seabed=shallows-2")
  wait(1s)
  for _ in 0..2 * ground.feet.size { tab.press("h") }
  for (seed, legs) in [(3, 0), (2, ground.feet.size)] {
    tab.visit("/?seabed=shallows-{seed}")
    tab.reload()
    wait(1s)
    expect tab.count(css(".body")) == 4 and leg_count(tab) == legs
  }
}
