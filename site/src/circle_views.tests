import test_tabs { css, open_tab }
import ./page_steps { foot, give, message }

with test_tabs

test "two crabs that are over each other are shown, until the leg at fault is lifted" {
  tab = open_tab("/?seabed=4")
  give(tab, "sky", "H3")
  give(tab, "kelp", "H5 F7")
  expect tab.texts(css(".circle li"))
    == ["Kelp over Sky at G4", "Sky over Kelp at F5", "So Kelp would be taller than itself."]
  expect message(tab).starts_with("No ranking can satisfy")

  tab.click(foot("F7"))
  expect tab.count(css(".circle, .blame, .arrow, .innocent")) == 0
}

test "a circle of three blames its own rings and legs, and no others" {
  tab = open_tab("/?seabed=5")
  give(tab, "coral", "G8")
  give(tab, "kelp", "I5")
  give(tab, "sky", "I6 A2")
  give(tab, "amber", "A1 I3")
  expect tab.texts(css(".circle li:not(.moral)"))
    == ["Amber over Sky at B2", "Sky over Kelp at H5", "Kelp over Amber at G5"]
  expect tab.count(css(".blame")) == 3 and tab.count(css(".arrow")) == 3
  for (x, y) in [(60, 60), (420, 240), (360, 240)] {
    expect tab.count(css(".blame[cx='{x}'][cy='{y}']")) == 1
  }

  // The arrow from B2 ends at the edge of the next ring, H5.
  path = tab.attribute(css(".blame[cx='60'] + .arrow"), "d") else panic("there's no arrow")
  [.., x, y] = path.words().list().filter_map(it => it.to_float()) else panic("it has no end")
  expect (x - 420.0).hypot(y - 240.0) < 40.0

  // Coral's leg goes through G5 too, but isn't part of the circle.
  expect tab.attribute(css(".innocent"), "id") == "leg-G8"
}
