import test_tabs { BrowserTab, css, open_tab }
import ./page_steps { body, feet_tally, foot }

with test_tabs

fn hold(tab: BrowserTab, key: Str, repeats: Int) {
  tab.key_down(key)
  for _ in 0..repeats { tab.key_repeat(key) }
  tab.key_up(key)
}

test "holding H, or Enter on Hint, shows one hint, and holding it again makes just that move" {
  set_time_limit(120s)
  key = each("h", "enter")
  tab = open_tab("/?seabed=12")
  if key == "enter" { tab.focus("Hint") }
  hold(tab, key, 60)
  expect feet_tally(tab) == "0 of 34" and tab.count(css(".hinted")) == 1
  hold(tab, key, 60)
  expect tab.name_of(foot("A3")) == "Violet's foot at A3"
  expect feet_tally(tab) == "1 of 34" and tab.count(css(".hinted")) == 0
}

test "holding a crab's letter chooses it" {
  tab = open_tab("/?seabed=1")
  hold(tab, "s", each(1, 2))
  expect tab.attribute(body("sky"), "aria-pressed") == "true"
}
