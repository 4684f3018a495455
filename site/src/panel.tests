import test_tabs { open_tab }
import ./page_steps { foot, give, leg_count, ranking }

with test_tabs

test "Undo gives a stolen foot back, and skips choices and refusals" {
  tab = open_tab("/")
  expect tab.is_disabled("Undo") and tab.is_disabled("Redo") and tab.is_disabled("Start over")
  give(tab, "coral", "A3")
  give(tab, "sky", "A3 D1")
  tab.click("Undo")
  expect tab.name_of(foot("A3")) == "Coral's foot at A3"
  tab.click("Redo")
  expect tab.name_of(foot("A3")) == "Sky's foot at A3"
}

test "Start over clears the legs and the ranking, and can be undone" {
  tab = open_tab("/")
  give(tab, "coral", "A3 D1")
  tab.click("Make Sky taller")
  tab.click("Start over")
  expect leg_count(tab) == 0 and ranking(tab) == ["Coral", "Sky"]
  tab.click("Undo")
  expect leg_count(tab) == 2 and ranking(tab) == ["Sky", "Coral"]
}
