import json
import test_tabs { BrowserTab, css, open_tab }
import ./helpers { sketch_of, the_pair }
import ./page_steps { hold, leg_count, message, open_phone, press_all, ranking }
import ./workshop_steps { cell, draw, draw_pair, go_to_workshop, list_of, saved_draft, store_draft }

with test_tabs

test "the pair is drawn by mouse, and is the same after a reload" {
  set_time_limit(120s)
  tab = open_tab("/")
  go_to_workshop(tab)
  expect tab.address() == "/?workshop" and tab.count(css(".spot")) == 81
  draw_pair(tab)
  for _ in 0..2 {
    expect list_of(tab, "coral") == "2 3 3 4" and list_of(tab, "sky") == "2 3 4 4"
    expect tab.name_of(cell("D6")) == "Sky's ring at D6"
      and tab.count(css("#ring-D6.crab-sky")) == 1
    expect tab.name_of(cell("C5")) == "Sky at C5 lists 2, 3, 4, 4"
    expect ranking(tab) == ["Sky", "Coral"] and leg_count(tab) == 8
    expect tab.count(css(".spot")) == 49
    tab.reload()
  }
}

fn expect_refused(tab: BrowserTab, tool: Str, label: Str, reason: Str) {
  before = saved_draft(tab)
  draw(tab, tool, label)
  expect message(tab) == reason and saved_draft(tab) == before
}

test "an edit that breaks a rule is refused with its reason, and leaves nothing to undo" {
  set_time_limit(120s)
  tab = open_tab("/?workshop")
  store_draft(tab, the_pair())
  blocked = ", and no leg may pass over a body or a foot."
  for (tool, label, reason) in [
    ("Coral", "E5", "Legs are straight, and E5 isn't on a row, column or diagonal of Coral's."),
    ("Coral", "E4", "E4 is 1 step away, and a leg is 2 to 7 steps long."),
    ("Coral", "B3", "Coral's leg to A3 would pass over B3{blocked}"),
    ("Coral", "F5", "That spot is taken by Sky's foot at F5."),
    ("Kelp", "F3", "Coral's leg to G3 would pass over F3{blocked}"),
    ("Kelp", "B6", "B6 would be right beside Sky at C5, where no body or foot may stand."),
    ("Ring", "B3", "A ring goes only where legs cross, and none do at B3."),
    ("Ring", "E3", "A ring at E3 would be right beside Coral, whose shell would hide it."),
  ] {
    expect_refused(tab, tool, label, reason)
  }

  tab.click("Shrink the grid")
  expect message(tab) == "The grid has to be 7 to 12 wide." and tab.is_disabled("Undo")

  for _ in 0..2 { tab.click("Grow the grid") }
  expect_refused(tab, "Coral", "I8", "Coral's leg to I8 would pass over F5{blocked}")
  draw(tab, "Sky", "C9")
  tab.click("Shrink the grid")
  expect message(tab) == "That would cut Sky's foot at C9 off the grid."
    and tab.is_visible("9 wide")
  tab.click(cell("C9"))
  tab.click("Shrink the grid")
  expect tab.is_visible("8 wide")
}

test "a seventh leg is refused, and isn't a step for Undo" {
  set_time_limit(120s)
  tab = open_tab("/?workshop")
  draw(tab, "Coral", "C3 A1 C1 E1 A3 E3 A5 C5")
  expect message(tab) == "Coral already has 6 legs. Lift one first." and leg_count(tab) == 6
  tab.click("Undo")
  expect leg_count(tab) == 5
}

test "the keyboard alone stands, stretches, rings and removes" {
  set_time_limit(120s)
  tab = open_tab("/?workshop")
  tab.focus("How to play")
  press_all(tab, "tab left up down down c enter right right right right space")
  press_all(tab, "s left left up up enter down down down down enter o up up enter")
  expect saved_draft(tab) == json.encode(sketch_of(9, "coral A3 E3, sky C1 C5", rings: "C3"))
  press_all(tab, "up up delete")
  expect saved_draft(tab) == json.encode(sketch_of(9, "coral A3 E3"))
  tab.press("ctrl+z")
  expect tab.name_of(cell("C3")) == "Coral's ring at C3"
}

test "Enter that's held on a spot counts once" {
  set_time_limit(120s)
  tab = open_tab("/?workshop")
  draw(tab, "Coral", "A1")
  tab.focus(cell("A3"))
  hold(tab, "enter", each(1, 2))
  tab.click("Undo")
  expect leg_count(tab) == 0 and tab.name_of(cell("A1")) == "Coral at A1 has no legs"
}

test "Tab still reaches the grid once the spot that had the focus is cut off" {
  tab = open_tab("/?workshop")
  tab.focus(cell("I9"))
  tab.click("Shrink the grid")
  expect tab.attribute(css(".spot[tabindex='0']"), "id") == "spot-H8"
}

test "a finger taps and drags on a phone, which has room for it all" {
  set_time_limit(120s)
  tab = open_phone("/?workshop", height: 700)
  for target in [css(".palette button", text: "Kelp"), cell("C3"), cell("C6")] { tab.tap(target) }
  tab.finger_down(cell("C3"), 19.0, 19.0)
  tab.finger_move(cell("G7"), 19.0, 19.0)
  tab.finger_up()
  expect saved_draft(tab) == json.encode(sketch_of(9, "kelp C3 C6 G7"))
  expect not tab.overflows_horizontally(css("html"))
  tab.tap("Remove Kelp")
  expect tab.count(css(".body, .leg")) == 0
}

test "a mouse's drag stretches one leg, and none if it ends off the grid" {
  set_time_limit(120s)
  tab = open_tab("/?workshop")
  draw(tab, "Kelp", "C3")
  draw(tab, "Sky", "")
  for to in [cell("F3"), css("h2")] {
    tab.point_at(cell("C3"), 20.0, 20.0)
    tab.pointer_down()
    tab.point_at(to, 20.0, 20.0)
    expect tab.count(css(".pulled")) == 1
    tab.pointer_up()
  }

  expect saved_draft(tab) == json.encode(sketch_of(9, "kelp C3 F3"))
  expect tab.count(css(".notice, .pulled")) == 0
}
