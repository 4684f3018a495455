import test_tabs { BrowserTab, css, open_tab, wait }
import ./page_steps {
  body, foot, give, hold, leg_count, place_first_seabed, ranking, solve_first_seabed, take_hints,
  wait_for_crabs,
}

with test_tabs

test "the tallest crab leaves first, and then they line up by height" {
  tab = open_tab("/")
  tab.set_frame_rate(5)
  solve_first_seabed(tab)
  wait(1300ms)
  expect tab.attribute(css(".crab-sky .carried"), "transform") != "translate(120 240)"
  expect tab.attribute(css(".crab-coral .carried"), "transform") == "translate(180 120)"
  expect tab.count(css(".walker.crab-coral ~ .walker.crab-sky")) == 1
  expect not tab.is_visible("Untangled!")

  wait(10s)
  expect tab.is_visible("Untangled!") and tab.texts(css(".lineup li")) == ["Sky", "Coral"]
  tab.click("Next seabed")
  expect tab.texts(css("h2")) == ["Three's a Crowd"] and tab.count(css(".foot")) == 12
}

test "a finished tangle can be looked at, but not spoiled" {
  tab = open_tab("/")
  solve_first_seabed(tab)
  tab.click("See the tangle")
  tab.click(foot("A3"))
  expect not tab.is_visible("Make Coral taller")
  expect leg_count(tab) == 8 and ranking(tab) == ["Sky", "Coral"]
  tab.click("Watch them go")
  expect tab.count(css(".walker")) == 2
}

test "Undo in the middle of the walk brings the seabed back" {
  tab = open_tab("/")
  solve_first_seabed(tab)
  tab.click("Undo")
  wait(15s)
  expect leg_count(tab) == 8
    and not tab.is_visible("Untangled!")
    and not tab.is_visible("Next seabed")
}

// Leaves only E7, which is Sky's.
fn place_all_but_one(tab: BrowserTab) {
  tab.click("Make Sky taller")
  give(tab, "coral", "D1 A3 G3 D7")
  give(tab, "sky", "C1 G1 F5")
}

test "Enter on the last foot starts the walk, and the next seabed is one Tab away" {
  tab = open_tab("/")
  place_all_but_one(tab)
  tab.press_in(foot("E7"), "enter")
  expect tab.address() == "/?seabed=1" and tab.count(css(".walker")) == 2
  tab.press("tab")
  tab.press("enter")
  expect tab.address() == "/?seabed=2"
}

type LastControl = foot | crab | hint | arrow | handle

// Plays up to the last move, and puts the focus on a control that `key` will make it with.
fn focus_last_move(tab: BrowserTab, control: LastControl, key: Str) {
  if control is :arrow | :handle { place_first_seabed(tab) } else { place_all_but_one(tab) }
  match control {
    :foot => tab.focus(foot("E7"))
    :crab => {
      tab.press("escape")
      tab.click(foot("E7"))
      tab.focus(body("sky"))
    }
    :hint => tab.press_in("Hint", key)
    :arrow => tab.focus("Make Sky taller")
    :handle => {
      tab.press_in("Move Sky", key)
      tab.press("up")
    }
  }
}

test "whichever key finishes a seabed, and however long it's held, the crabs walk" {
  set_time_limit(5m)
  (control, key) = (each(LastControl.all), each("enter", "space"))
  tab = open_tab("/")
  focus_last_move(tab, control, key)
  hold(tab, key, each(0, 2))
  expect tab.address() == "/?seabed=1" and tab.count(css(".walker")) == 2
}

test "someone who asks for less motion goes straight to the lineup" {
  tab = open_tab("/")
  tab.set_reduced_motion(true)
  solve_first_seabed(tab)
  expect tab.is_visible("Untangled!")
}

test "hints finish the last seabed, and the tour leads on into the wild" {
  set_time_limit(120s)
  tab = open_tab("/?seabed=12")
  take_hints(tab, 34 + 7)
  expect ranking(tab) == ["Pearl", "Sky", "Violet", "Kelp", "Coral", "Amber", "Rose"]
  tab.click("Next seabed")
  wait_for_crabs(tab)
  expect tab.texts(css("h2")) == ["The Reef"]
}
