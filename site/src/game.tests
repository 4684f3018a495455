import test_tabs { css, open_tab }
import ./page_steps { foot, give, leg_count, place_first_seabed, ranking }

with test_tabs

test "each seabed keeps its own legs and ranking through a reload" {
  tab = open_tab("/?seabed=4")
  give(tab, "kelp", "H5 B7")
  tab.click("Make Kelp taller")
  tab.visit("/?seabed=1")
  expect leg_count(tab) == 0
  tab.visit("/?seabed=4")
  tab.reload()
  expect leg_count(tab) == 2 and tab.name_of(foot("B7")) == "Kelp's foot at B7"
  expect ranking(tab) == ["Coral", "Kelp", "Sky"]
}

test "a solved seabed stays ticked, and the next visit begins after it" {
  tab = open_tab("/")
  place_first_seabed(tab)
  tab.click("Make Sky taller")
  tab.click("Start over")
  later = open_tab("/")
  expect later.texts(css("h2")) == ["Three's a Crowd"]
  later.click("Seabeds")
  expect later.texts(css(".tile:has(.solved) span")) == ["1. After You"]
}

test "two tabs on one seabed don't erase each other's moves" {
  (one, other) = (open_tab("/"), open_tab("/"))
  give(one, "coral", "D1")
  give(other, "sky", "C1")
  expect one.is_disabled("Undo")
  give(one, "coral", "G3")
  expect leg_count(one) == 3 and leg_count(other) == 3
}

test "saved legs that break the rules are left out" {
  tab = open_tab("/")
  legs = `[{"crab":"sky","foot":{"x":3,"y":0}},{"crab":"sky","foot":{"x":2,"y":0}}]`
  rest = `"ranking":["pearl","sky","sky"],"was_solved":false`
  tab.store(:local, "progress", `{"seabeds":{"1":{"legs":` + "{legs},{rest}" + `}}}`)
  tab.reload()
  expect leg_count(tab) == 1 and tab.name_of(foot("C1")) == "Sky's foot at C1"
  expect ranking(tab) == ["Sky", "Coral"]
}

test "the game goes on when the browser can't save" {
  tab = open_tab("/")
  tab.set_storage_full(true)
  give(tab, "coral", "D1 G3")
  expect leg_count(tab) == 2
}
