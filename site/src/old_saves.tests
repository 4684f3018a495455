// What earlier versions of the page saved still opens.
import test_tabs { css, open_tab }
import ./helpers { pair_code }
import ./page_steps { feet_tally, foot, heading, leg_count, saved_games, visit_seabed }
import ./picker_steps { choose_entry, listed, one_leg_on, place_a_leg_on }

with test_tabs

// The page wrote this before it kept the games' order. Seabed 1 is solved, and reef-5 has one leg.
const old_save = `{"seabeds":{"1":{"legs":[`
  + `{"crab":"coral","foot":{"x":3,"y":0}},{"crab":"coral","foot":{"x":0,"y":2}},`
  + `{"crab":"coral","foot":{"x":6,"y":2}},{"crab":"coral","foot":{"x":3,"y":6}},`
  + `{"crab":"sky","foot":{"x":2,"y":0}},{"crab":"sky","foot":{"x":6,"y":0}},`
  + `{"crab":"sky","foot":{"x":5,"y":4}},{"crab":"sky","foot":{"x":4,"y":6}}],`
  + `"ranking":["sky","coral"],"was_solved":true},`
  + `"reef-5":{"legs":[{"crab":"kelp","foot":{"x":4,"y":0}}],`
  + `"ranking":["coral","sky","kelp","amber","violet"],"was_solved":false}}}`

test "an older save keeps its ticks and games, which are listed after newer ones" {
  set_time_limit(120s)
  tab = open_tab("/")
  tab.store(:local, "progress", old_save)
  tab.reload()
  expect listed(tab) == [one_leg_on("The Reef", 5)]
  place_a_leg_on(tab, "shallows-3")
  expect listed(tab) == [one_leg_on("The Shallows", 3), one_leg_on("The Reef", 5)]

  tab.click("Seabeds")
  expect tab.texts(css(".tile:has(.solved) span")) == ["1. After You"]
  choose_entry(tab, 5)
  expect tab.name_of(foot("E1")) == "Kelp's foot at E1" and feet_tally(tab) == "1 of 22"
  visit_seabed(tab, "1")
  expect tab.is_visible("Every leg is accounted for.")
}

// The page wrote these before there were titles. They're the pair, and its game with one leg.
const untitled_draft = `{"size":7,"stands":[`
  + `{"crab":"sky","at":{"x":2,"y":4}},{"crab":"coral","at":{"x":3,"y":2}}],"legs":[`
  + `{"crab":"coral","hip":{"x":3,"y":2},"foot":{"x":3,"y":0}},`
  + `{"crab":"coral","hip":{"x":3,"y":2},"foot":{"x":0,"y":2}},`
  + `{"crab":"coral","hip":{"x":3,"y":2},"foot":{"x":6,"y":2}},`
  + `{"crab":"coral","hip":{"x":3,"y":2},"foot":{"x":3,"y":6}},`
  + `{"crab":"sky","hip":{"x":2,"y":4},"foot":{"x":4,"y":6}},`
  + `{"crab":"sky","hip":{"x":2,"y":4},"foot":{"x":5,"y":4}},`
  + `{"crab":"sky","hip":{"x":2,"y":4},"foot":{"x":2,"y":0}},`
  + `{"crab":"sky","hip":{"x":2,"y":4},"foot":{"x":6,"y":0}}],"rings":[{"x":3,"y":5}]}`

const untitled_game =
  `{"seabeds":{"made-00110010000000100C001000000000S0010000s0000001100-2334-2344":`
    + `{"legs":[{"crab":"coral","foot":{"x":3,"y":0}}],`
    + `"ranking":["coral","sky"],"was_solved":false,"recency":1}}}`

test "a draft and a homemade game from before there were titles work as they did" {
  set_time_limit(120s)
  tab = open_tab("/?workshop")
  tab.store(:local, "draft", untitled_draft)
  tab.store(:local, "progress", untitled_game)
  tab.reload()
  expect leg_count(tab) == 8 and tab.value("Title") == ""
  expect tab.value("The link").ends_with("?seabed=made-{pair_code}")
  expect listed(tab) == ["Homemade, 2 crabs, 1 leg placed"]

  tab.click("Seabeds")
  tab.click(css(".unfinished strong", text: "Homemade"))
  expect heading(tab) == ["2 crabs", "Homemade"] and tab.name_of(foot("D1")) == "Coral's foot at D1"
  expect saved_games(tab) == untitled_game
}
