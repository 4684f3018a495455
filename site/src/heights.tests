import test_tabs { css, open_tab }
import ./page_steps { give, message, place_first_seabed, ranking }

with test_tabs

test "the taller crab is drawn on top, and the ring says whether that's right" {
  tab = open_tab("/")
  give(tab, "coral", "D7")
  expect tab.name_of(css("#mark-D6")) == "Sky's ring at D6, not crossed yet"
  give(tab, "sky", "E7")
  expect tab.count(css(".leg.crab-sky ~ .leg.crab-coral")) == 1
  expect tab.name_of(css("#mark-D6")) == "Sky's ring at D6, with the wrong crab on top"
  expect tab.count(css(".tick")) == 0 and tab.count(css(".swap")) == 1
  expect tab.texts(css(".crab-sky .fact")) == ["belongs over Coral"]
  expect tab.texts(css(".tally strong")) == ["2 of 8", "0 of 1"]

  tab.click("Make Sky taller")
  expect ranking(tab) == ["Sky", "Coral"]
  expect tab.count(css(".leg.crab-coral ~ .leg.crab-sky")) == 1
  expect tab.name_of(css("#mark-D6")) == "Sky's ring at D6, crossed"
  expect tab.count(css(".tick")) == 1 and tab.count(css(".swap")) == 0
  expect tab.texts(css(".fact")) == ["over Coral"]
  expect tab.texts(css(".tally strong")) == ["2 of 8", "1 of 1"]
}

test "a crab can be dragged down the ranking" {
  tab = open_tab("/")
  tab.point_at(css(".rank.crab-coral"), 100.0, 20.0)
  tab.pointer_down()
  tab.point_at(css(".heights"), 100.0, 80.0)
  tab.point_at(css(".heights"), 100.0, 125.0)
  tab.pointer_up()
  expect ranking(tab) == ["Sky", "Coral"]
}

test "with every foot placed, the page asks for the heights" {
  tab = open_tab("/")
  place_first_seabed(tab)
  expect message(tab).contains("The ring at D6 says that Sky is taller than Coral")
  tab.click("Make Sky taller")
  expect message(tab) == "Every leg is accounted for."
}

test "two rings that say the same thing are listed once" {
  tab = open_tab("/?seabed=12")
  give(tab, "amber", "I9 B12")
  give(tab, "rose", "K8 H12")
  expect tab.texts(css(".fact")) == ["over Rose"]
  expect tab.texts(css(".tally strong")) == ["4 of 34", "2 of 7"]
}
