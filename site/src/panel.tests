import test_tabs { css, open_tab }
import ./page_steps {
  feet_tally, foot, give, leg_count, message, press_all, ranking, solve_first_seabed,
}

with test_tabs

test "Undo gives a stolen foot back, and skips choices and refusals" {
  tab = open_tab("/")
  expect tab.is_disabled("Undo") and tab.is_disabled("Redo") and tab.is_disabled("Start over")
  give(tab, "coral", "A3")
  give(tab, "sky", "A3 D1")
  tab.click("Undo")
  expect tab.name_of(foot("A3")) == "Coral's foot at A3"
  tab.click("Redo")
  expect tab.name_of(foot("A3")) == "Sky's foot at A3"
}

test "Start over clears the legs and the ranking, and can be undone" {
  tab = open_tab("/")
  give(tab, "coral", "A3 D1")
  tab.click("Make Sky taller")
  tab.click("Start over")
  expect leg_count(tab) == 0 and ranking(tab) == ["Coral", "Sky"]
  tab.click("Undo")
  expect leg_count(tab) == 2 and ranking(tab) == ["Sky", "Coral"]
}

test "Redo brings back a replay that was undone onto the finished seabed" {
  is_by_key = each(false, true)
  tab = open_tab("/?seabed=1")
  solve_first_seabed(tab)
  expect tab.is_disabled("Redo")
  tab.click("Start over")
  give(tab, "coral", "D1")
  for _ in 0..2 { tab.click("Undo") }
  expect message(tab) == "Every leg is accounted for." and tab.is_enabled("Redo")
  for tally in ["0 of 8", "1 of 8"] {
    if is_by_key { tab.press("ctrl+shift+z") } else { tab.click("Redo") }
    expect feet_tally(tab) == tally and tab.count(css(".finale")) == 0
  }

  expect tab.name_of(foot("D1")) == "Coral's foot at D1" and tab.is_disabled("Redo")
}

test "a hint explains a leg, and places it only when asked again" {
  tab = open_tab("/")
  tab.click("Hint")
  expect message(tab) == "Sky has to pass through its ring at D6, and that leads to E7."
  expect tab.attribute(css(".hinted"), "d") == "M120 240L240 360" and leg_count(tab) == 0
  tab.click("Do it")
  expect tab.name_of(foot("E7")) == "Sky's foot at E7"
}

test "a move puts a hint away, and the next hint points out a wrong leg" {
  tab = open_tab("/")
  tab.click("Hint")
  give(tab, "sky", "A3")
  tab.click("Hint")
  expect message(tab) == "The foot at A3 isn't Sky's."
  tab.click("Do it")
  expect leg_count(tab) == 0
}

test "a hint says when a crab has only just enough feet for its legs of one length" {
  tab = open_tab("/?seabed=1")
  press_all(tab, "h h h")
  expect tab.name_of(foot("E7")) == "Sky's foot at E7"
  expect message(tab)
    == "Coral has only just enough free feet for its legs of 3, and A3 is one of them."
}

test "a hint that rests on heights names the circle" {
  tab = open_tab("/?seabed=4")
  give(tab, "kelp", "H5 H1 A3")
  give(tab, "sky", "H3 A4 D1")
  give(tab, "coral", "C2 G1 G5 A5")
  tab.click("Hint")
  expect message(tab)
    == "If Kelp took F7, that would put Kelp over Sky over Kelp (G4, F5). That leaves B7 to Kelp."
}
