import json
import test_tabs { css, open_tab }
import ./helpers { sketch_of, the_pair }
import ./page_steps { feet_tally, leg_count, press_all, saved_games, take_hints }
import ./workshop_steps { draw, go_to_workshop, saved_draft, store_draft }

with test_tabs

test "two tabs share the draft, and the one that's behind loses its history" {
  (one, other) = (open_tab("/?workshop"), open_tab("/?workshop"))
  draw(one, "Coral", "A1")
  draw(other, "Sky", "E5")
  expect one.is_disabled("Undo") and other.is_enabled("Undo")
  draw(one, "Kelp", "I9")
  expect one.count(css(".body")) == 3 and other.count(css(".body")) == 3
}

test "a tab that missed another's edit catches up, and drops its own" {
  tab = open_tab("/?workshop")
  draw(tab, "Kelp", "I9")
  store_draft(tab, the_pair(), is_heard: false)
  tab.click("Grow the grid")
  expect saved_draft(tab) == json.encode(the_pair()) and leg_count(tab) == 8
  expect tab.is_disabled("Undo")
}

test "the keys reach just the screen that's open, and leaving the workshop ends its history" {
  tab = open_tab("/?seabed=1")
  take_hints(tab, 1)
  games = saved_games(tab)
  go_to_workshop(tab)
  tab.click("Grow the grid")
  go_to_workshop(tab)
  press_all(tab, "h h ctrl+z ctrl+z ctrl+shift+z")
  expect tab.is_visible("10 wide") and saved_games(tab) == games

  tab.back()
  tab.press("ctrl+z")
  expect feet_tally(tab) == "1 of 8"
  tab.forward()
  expect tab.is_visible("10 wide") and tab.is_disabled("Undo")
}

test "drawing goes on when the browser can't save" {
  tab = open_tab("/?workshop")
  draw(tab, "Coral", "A1")
  tab.set_storage_full(true)
  draw(tab, "Coral", "A3 C1")
  tab.set_storage_full(false)
  draw(tab, "Coral", "C3")
  expect leg_count(open_tab("/?workshop")) == 3
}

test "a saved draft that can't be read, or breaks a rule, gives an empty grid" {
  tab = open_tab("/?workshop")
  tab.store(:local, "draft", each("nonsense", json.encode(sketch_of(7, "coral A1 B1"))))
  tab.reload()
  expect tab.is_visible("9 wide") and tab.count(css(".body")) == 0
}

test "random editing never breaks the page" {
  set_time_limit(5m)
  tab = open_tab("/?workshop")
  store_draft(tab, the_pair())
  tab.run_random_steps(150)
}
