// A finger that stays on one spot of a phone goes on pressing the same tool.
import json
import test_tabs { BrowserTab, css }
import ./helpers { high_tide }
import ./page_steps {
  feet_tally, finish_by_hints, foot, give, middle_of, open_phone, scroll_to, scrolled, tap_at,
}
import ./point { Point }
import ./workshop_steps { saved_draft }

with test_tabs

fn is_on_first_seabed(tab: BrowserTab) -> Bool {
  tab.address() == "/?seabed=1" and tab.count(css("dialog")) == 0
}

test "three taps on Undo go back through a finished seabed, and three on Redo return" {
  set_time_limit(5m)
  tab = open_phone("/?seabed=1", width: each(360, 390, 430))
  tab.store(:local, "draft", json.encode(high_tide()))
  finish_by_hints(tab)
  tab.tap("Start over")
  give(tab, "coral", "D1")

  tap_at(tab, middle_of(tab, "Undo"), times: 3)
  expect is_on_first_seabed(tab) and not tab.is_visible("Next seabed")
  expect tab.texts(css(".tally strong")) == ["8 of 8", "0 of 1"]
  tap_at(tab, middle_of(tab, "Redo"), times: 3)
  expect feet_tally(tab) == "1 of 8" and tab.name_of(foot("D1")) == "Coral's foot at D1"
  expect saved_draft(tab) == json.encode(high_tide())
}

test "on a page that's scrolled, taps to spare on Redo and on Hint do nothing" {
  set_time_limit(5m)
  tab = open_phone("/?seabed=1")
  finish_by_hints(tab)
  for _ in 0..2 { tab.tap("Undo") }
  scroll_to(tab, 100.0)
  expect scrolled(tab) == 100.0
  tap_at(tab, middle_of(tab, "Redo"), times: 3)
  expect is_on_first_seabed(tab) and tab.is_visible("See the tangle")

  tab.tap("Start over")
  scroll_to(tab, 100.0)
  hint = tab.bounding_box("Hint")
  tap_at(tab, Point { x: hint.x + hint.width - 4.0, y: hint.y + 4.0 }, times: 30)
  expect is_on_first_seabed(tab) and tab.is_visible("See the tangle")
}
