import test_tabs { BrowserTab, css, open_tab, wait }
import ./page_steps { finish_by_hints, give, message, place_first_seabed, press_all, ranking }

with test_tabs

test "the taller crab is drawn on top, and the ring says whether that's right" {
  tab = open_tab("/")
  give(tab, "coral", "D7")
  expect tab.name_of(css("#ring-D6")) == "Sky's ring at D6, not crossed yet"
  give(tab, "sky", "E7")
  expect tab.count(css(".leg.crab-sky ~ .leg.crab-coral")) == 1
  expect tab.name_of(css("#ring-D6")) == "Sky's ring at D6, with the wrong crab on top"
  expect tab.count(css(".tick")) == 0 and tab.count(css(".swap")) == 1
  expect tab.texts(css(".crab-sky .fact")) == ["belongs over Coral"]
  expect tab.texts(css(".tally strong")) == ["2 of 8", "0 of 1"]

  tab.click("Make Sky taller")
  expect ranking(tab) == ["Sky", "Coral"]
  expect tab.count(css(".leg.crab-coral ~ .leg.crab-sky")) == 1
  expect tab.name_of(css("#ring-D6")) == "Sky's ring at D6, crossed"
  expect tab.count(css(".tick")) == 1 and tab.count(css(".swap")) == 0
  expect tab.texts(css(".fact")) == ["over Coral"]
  expect tab.texts(css(".tally strong")) == ["2 of 8", "1 of 1"]
}

test "a crab can be dragged down the ranking" {
  tab = open_tab("/")
  tab.point_at(css(".rank.crab-coral"), 100.0, 20.0)
  tab.pointer_down()
  tab.point_at(css(".heights"), 100.0, 80.0)
  tab.point_at(css(".heights"), 100.0, 125.0)
  tab.pointer_up()
  expect ranking(tab) == ["Sky", "Coral"]
}

test "with every foot placed, the page asks for the heights" {
  tab = open_tab("/")
  place_first_seabed(tab)
  expect message(tab).contains("The ring at D6 says that Sky is taller than Coral")
  tab.click("Make Sky taller")
  expect message(tab) == "Every leg is accounted for."
}

test "two rings that say the same thing are listed once" {
  tab = open_tab("/?seabed=12")
  give(tab, "amber", "I9 B12")
  give(tab, "rose", "K8 H12")
  expect tab.texts(css(".fact")) == ["over Rose"]
  expect tab.texts(css(".tally strong")) == ["4 of 34", "2 of 7"]
}

fn announced(tab: BrowserTab) -> Text { tab.texts(css(".heights [aria-live]")).join("") }

fn drag_row(tab: BrowserTab, crab: Str, to: Str) {
  top = tab.bounding_box(css(".rank.crab-{to}")).y - tab.bounding_box(css(".heights")).y
  tab.point_at(css(".rank.crab-{crab}"), 100.0, 20.0)
  tab.pointer_down()
  for y in [25.0, 5.0] { tab.point_at(css(".heights"), 100.0, top + y) }
}

test "Amber can't be lifted on the finished fifth seabed, and can after an Undo" {
  set_time_limit(120s)
  tab = open_tab("/?seabed=5")
  finish_by_hints(tab)
  expect ranking(tab) == ["Amber", "Sky", "Kelp", "Coral"] and not tab.is_visible("Move Amber")

  tab.click("Undo")
  expect ranking(tab) == ["Sky", "Kelp", "Coral", "Amber"]
  tab.focus("Move Amber")
  press_all(tab, "space up space")
  expect ranking(tab) == ["Sky", "Kelp", "Amber", "Coral"]
  expect announced(tab).starts_with("Dropped Amber, 3 of 4")
  drag_row(tab, "amber", to: "kelp")
  tab.pointer_up()
  expect ranking(tab) == ["Sky", "Amber", "Kelp", "Coral"]
  expect announced(tab).starts_with("Dropped Amber, 2 of 4")
}

test "no part of a finished ranking takes a key, a drag or a finger, or announces anything" {
  set_time_limit(120s)
  tab = open_tab("/?seabed=1")
  tab.set_frame_rate(4)
  finish_by_hints(tab)
  if each(false, true) { tab.reload() }
  before = tab.bounding_boxes(css(".rank"))

  for (crab, other) in [("sky", "coral"), ("coral", "sky")] {
    drag_row(tab, crab, to: other)
    expect tab.bounding_boxes(css(".rank")) == before and announced(tab) == ""
    tab.pointer_up()
    for x in [20.0, 150.0, 335.0] {
      tab.finger_down(css(".ranking > li:has(.crab-{crab})"), x, 20.0)
      wait(1s)
      tab.finger_up()
      expect tab.bounding_boxes(css(".rank")) == before and announced(tab) == ""
    }
  }

  tab.focus("Change this seabed")
  tab.press("tab")
  expect tab.count(css(".tools :focus")) == 1 and ranking(tab) == ["Sky", "Coral"]
}
