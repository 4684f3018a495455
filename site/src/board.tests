// On the first seabed, Coral is at D3 with 2 3 3 4, and Sky is at C5 with 2 3 4 4.
import test_tabs { BrowserTab, css, open_blank_tab, open_tab }
import ./page_steps { body, feet_tally, foot, give, leg_count, message, open_phone }

with test_tabs

test "a leg is drawn from its crab to its foot, and comes off the crab's list" {
  tab = open_tab("/")
  give(tab, "coral", "A3")
  expect tab.attribute(css(".shadow"), "d") == "M180 120L0 120"
  expect tab.count(css("#leg-A3.crab-coral .flesh[d^='M180 120']")) == 1
  expect tab.count(css("#leg-A3.crab-coral .flesh[d$='L0 120']")) == 1
  expect tab.texts(css("#body-coral .filled")) == ["3"]
  expect tab.name_of(body("coral")) == "Coral at D3 needs 2, 3, 4"
  expect tab.name_of(foot("A3")) == "Coral's foot at A3"

  tab.click(foot("A3"))
  expect leg_count(tab) == 0 and tab.name_of(foot("A3")) == "Nobody's foot at A3"
}

test "the feet that a chosen crab can reach are numbered with their distance" {
  tab = open_tab("/")
  tab.click(body("sky"))
  expect tab.texts(css(".distance")) == ["4", "4", "2", "3", "2"]  // C1, G1, A3, F5 and E7.
  tab.click(foot("E7"))
  expect tab.texts(css(".distance")) == ["4", "4", "3"]
  tab.click(body("sky"))
  expect tab.count(css(".distance")) == 0
}

test "a foot can be chosen first, and stays chosen if the wrong crab is tried" {
  tab = open_tab("/")
  tab.click(foot("F5"))
  expect tab.count(css(".suggestion")) == 2
  tab.click(foot("D1"))
  tab.click(body("sky"))
  expect message(tab) == "Legs are straight, and D1 isn't on a row, column or diagonal of Sky's."
  tab.click(body("coral"))
  expect tab.name_of(foot("D1")) == "Coral's foot at D1"
}

test "a foot that's taken by a second crab leaves the first" {
  tab = open_tab("/")
  give(tab, "coral", "A3")
  give(tab, "sky", "A3")
  expect leg_count(tab) == 1 and tab.name_of(foot("A3")) == "Sky's foot at A3"
  expect tab.count(css("#body-coral .filled")) == 0
}

type Way = click | touch | enter | space

fn choose(tab: BrowserTab, way: Way, target: Str) {
  match way {
    :click => tab.click(target)
    :touch => tab.tap(target)
    :enter | :space => tab.press_in(target, way.name)
  }
}

test "another's foot that the chosen crab can't take is refused, however it's chosen" {
  set_time_limit(120s)
  tab = open_blank_tab()
  tab.add_touch_screen()
  tab.visit("/?seabed=1")
  give(tab, "coral", "D1")
  tab.click(body("sky"))
  choose(tab, each(Way.all), foot("D1"))
  expect tab.name_of(foot("D1")) == "Coral's foot at D1"
  expect tab.attribute(body("sky"), "aria-pressed") == "true"
  expect message(tab) == "Legs are straight, and D1 isn't on a row, column or diagonal of Sky's."
  tab.click("Undo")
  expect feet_tally(tab) == "0 of 8" and tab.is_disabled("Undo")
}

test "a crab that's refused another's foot can lift a leg of its own, and then take it" {
  tab = open_tab("/?seabed=1")
  give(tab, "coral", "A3")
  give(tab, "sky", "E7 A3")
  expect tab.name_of(foot("A3")) == "Coral's foot at A3"
  expect message(tab) == "A3 is 2 steps away, and Sky has no 2 left. Lift one first."
  tab.click(foot("E7"))
  expect tab.name_of(foot("E7")) == "Nobody's foot at E7"
  tab.click(foot("A3"))
  expect tab.name_of(foot("A3")) == "Sky's foot at A3" and feet_tally(tab) == "1 of 8"
  tab.press("escape")
  tab.click(foot("A3"))
  expect feet_tally(tab) == "0 of 8"
}

test "a number on the list can't be used twice" {
  tab = open_tab("/")
  give(tab, "sky", "A3 E7")
  expect message(tab) == "E7 is 2 steps away, and Sky has no 2 left. Lift one first."
  expect leg_count(tab) == 1
}

test "a length that isn't on the list is refused, and leaves the crab chosen and nothing to undo" {
  tab = open_tab("/?seabed=12")
  give(tab, "violet", "B8")
  expect message(tab) == "B8 is 5 steps away, and Violet has no leg of that length."
  expect tab.attribute(body("violet"), "aria-pressed") == "true" and tab.is_disabled("Undo")
}

test "the message says what to do with whatever is chosen" {
  tab = open_tab("/?seabed=1")
  tab.click(foot("F5"))
  expect message(tab) == "Whose foot is that at F5? Choose a crab."
  tab.press("escape")
  expect message(tab) == "Choose a crab, and then the feet that you think are its own."
  tab.click(body("coral"))
  expect message(tab) == "Coral could reach any of the numbered feet. Which are its own?"
  for label in ["D1", "A3", "G3", "D7"] { tab.click(foot(label)) }
  tab.click(body("coral"))
  expect message(tab) == "Coral can't take another foot. Choose one of its own to lift that leg."
}

test "a crab is let go once it has all its feet" {
  tab = open_tab("/")
  give(tab, "coral", "D1 A3 G3")
  expect tab.attribute(body("coral"), "aria-pressed") == "true"
  tab.click(foot("D7"))
  expect tab.attribute(body("coral"), "aria-pressed") == "false"
}

test "the keyboard goes from a chosen crab to the feet that it can reach" {
  tab = open_tab("/")
  tab.press_in(body("sky"), "enter")
  tab.press("tab")
  tab.press("tab")
  tab.press("space")
  expect tab.name_of(foot("G1")) == "Sky's foot at G1"
}

fn start_pulling(tab: BrowserTab, crab: Str, to: Str) {
  tab.point_at(body(crab), 75.0, 80.0)
  tab.pointer_down()
  tab.point_at(to, 40.0, 40.0)
  expect tab.count(css(".pulled")) == 1
}

test "a leg that's dragged goes to where it's dropped, and not to a foot that was chosen" {
  tab = open_tab("/")
  tab.click(foot("A3"))
  start_pulling(tab, "coral", foot("G3"))
  tab.pointer_up()
  expect tab.name_of(foot("G3")) == "Coral's foot at G3"

  // Doing it twice changes nothing.
  start_pulling(tab, "coral", foot("G3"))
  tab.pointer_up()
  expect leg_count(tab) == 1 and tab.count(css(".pulled")) == 0

  give(tab, "sky", "C1")
  expect leg_count(tab) == 2
}

test "a drag that ends off the seabed, or by Escape, places nothing" {
  tab = open_tab("/")
  start_pulling(tab, "coral", css("hgroup"))
  tab.pointer_up()
  expect tab.count(css(".pulled")) == 0
  start_pulling(tab, "coral", foot("G3"))
  tab.press("escape")
  tab.pointer_up()
  expect leg_count(tab) == 0 and tab.count(css(".pulled")) == 0
}

test "a finger can drag or tap, and an interrupted touch places nothing" {
  tab = open_phone("/", height: 600)
  for label in ["D1", "G3"] {
    tab.finger_down(body("coral"), 45.0, 45.0)
    tab.finger_move(foot(label), 24.0, 24.0)
    if label == "D1" { tab.finger_up() } else { tab.cancel_touch() }
  }

  expect tab.name_of(foot("D1")) == "Coral's foot at D1"
  expect leg_count(tab) == 1 and tab.count(css(".pulled")) == 0
  tab.tap(body("sky"))
  tab.tap(foot("C1"))
  expect tab.name_of(foot("C1")) == "Sky's foot at C1"
}

test "an unsteady click on a crab is still a click" {
  tab = open_tab("/")
  tab.point_at(body("coral"), 75.0, 80.0)
  tab.pointer_down()
  tab.point_at(body("coral"), 90.0, 90.0)
  tab.pointer_up()
  expect tab.attribute(body("coral"), "aria-pressed") == "true"
}
