import test_tabs { BrowserTab, css, open_tab }
import ./page_steps { body, feet_tally, foot, give, hold, leg_count, saved_games }

with test_tabs

test "holding H, or Enter on Hint, shows one hint, and holding it again makes just that move" {
  set_time_limit(120s)
  key = each("h", "enter")
  tab = open_tab("/?seabed=12")
  if key == "enter" { tab.focus("Hint") }
  hold(tab, key, 60)
  expect feet_tally(tab) == "0 of 34" and tab.count(css(".hinted")) == 1
  hold(tab, key, 60)
  expect tab.name_of(foot("A3")) == "Violet's foot at A3"
  expect feet_tally(tab) == "1 of 34" and tab.count(css(".hinted")) == 0
}

test "holding a crab's letter chooses it" {
  tab = open_tab("/?seabed=1")
  hold(tab, "s", each(1, 2))
  expect tab.attribute(body("sky"), "aria-pressed") == "true"
}

// Coral has A3, which Sky could take, and Sky is chosen.
fn open_begun_game(browser: Str) -> BrowserTab {
  tab = open_tab("/?seabed=1", browser: browser)
  tab.press_in(foot("A3"), "enter")
  tab.press("c")
  tab.press("s")
  tab
}

fn expect_held_as_tapped(chord: Str, focused: Str, repeats: Int) {
  (tapped, held) = (open_begun_game("tapped"), open_begun_game("held"))
  for tab in [tapped, held] { tab.focus(focused) }
  tapped.press(chord)
  hold(held, chord, repeats)
  expect held.screen() == tapped.screen()
  expect saved_games(held) == saved_games(tapped)
}

test "every shortcut but Undo and Redo does the same held as tapped" {
  command = each(commands([:coral, :sky]).filter(it => it.id is not (:undo | :redo)))
  expect_held_as_tapped(command.keys.replace("mod", "ctrl"), body("sky"), each(1, 2))
}

test "a key on a crab, a foot or Hint does the same held as tapped" {
  set_time_limit(5m)
  focused = each(body("coral"), body("sky"), foot("A3"), foot("C1"), foot("D1"), "Hint")
  expect_held_as_tapped(each("enter", "shift+enter", "space"), focused, each(1, 2))
}

test "the keys for Undo and Redo repeat" {
  tab = open_tab("/?seabed=1")
  give(tab, "coral", "D1 A3 G3 D7")
  hold(tab, "ctrl+z", 2)
  expect leg_count(tab) == 1
  hold(tab, "ctrl+shift+z", 1)
  expect leg_count(tab) == 3
}
