import test_tabs { BrowserTab, css, open_tab }
import ./page_steps { foot, give, message, open_seabed }
import ./point { Point }

with test_tabs

test "two crabs that are over each other are shown, until the leg at fault is lifted" {
  tab = open_tab("/?seabed=4")
  give(tab, "sky", "H3")
  give(tab, "kelp", "H5 F7")
  expect tab.texts(css(".circle li"))
    == ["Kelp over Sky at G4", "Sky over Kelp at F5", "So Kelp would be taller than itself."]
  expect message(tab).starts_with("No ranking can satisfy")

  tab.click(foot("F7"))
  expect tab.count(css(".circle, .blame, .arrow, .innocent")) == 0
}

test "a circle of three blames its own rings and legs, and no others" {
  tab = open_tab("/?seabed=5")
  give(tab, "coral", "G8")
  give(tab, "kelp", "I5")
  give(tab, "sky", "I6 A2")
  give(tab, "amber", "A1 I3")
  expect tab.texts(css(".circle li:not(.moral)"))
    == ["Amber over Sky at B2", "Sky over Kelp at H5", "Kelp over Amber at G5"]
  expect tab.count(css(".blame")) == 3 and tab.count(css(".arrow")) == 3
  for (x, y) in [(60, 60), (420, 240), (360, 240)] {
    expect tab.count(css(".blame[cx='{x}'][cy='{y}']")) == 1
  }

  // The arrow from B2 ends at the edge of the next ring, H5.
  path = tab.attribute(css(".blame[cx='60'] + .arrow"), "d") else panic("there's no arrow")
  [.., x, y] = path.words().list().filter_map(it => it.to_float()) else panic("it has no end")
  expect (x - 420.0).hypot(y - 240.0) < 40.0

  // Coral's leg goes through G5 too, but isn't part of the circle.
  expect tab.attribute(css(".innocent"), "id") == "leg-G8"
}

// The crossings and the moral of each circle in the report.
fn reported(tab: BrowserTab) -> List<Text> {
  List.filled_by(tab.count(css(".circle")), i => {
    tab.texts(css(".circle:nth-of-type({i + 1}) li")).join(". ")
  })
}

// Such as "G4>F5", for an arrow that leaves the circled ring at G4 and ends by the one at F5.
fn arrows(tab: BrowserTab) -> Text {
  rings = List.filled_by(tab.count(css(".blame")), i => {
    ring = ".arrows > circle:nth-of-type({i + 1})"
    Point { x: numbers(tab, ring, "cx")[0], y: numbers(tab, ring, "cy")[0] }
  })

  List
    .filled_by(tab.count(css(".arrow")), i => {
      [.., x, y] =
        numbers(tab, ".arrows > path:nth-of-type({i + 1})", "d") else panic("it has no end")
      target = rings.min_by(it => it.distance_to(Point { x, y })) else panic("there's no ring")
      [rings[i], target].filter_map(it => it.nearest_spot()?.label()).join(">")
    })
    .join(" ")
}

fn numbers(tab: BrowserTab, selector: Str, attribute: Str) -> List<F64> {
  text = tab.attribute(css(selector), attribute) else panic("it has no such attribute")
  text.words().list().filter_map(it => it.to_float())
}

test "two separate circles are both shown, and mending one leaves the other" {
  set_time_limit(120s)
  tab = open_seabed("trench-3")
  give(tab, "coral", "F1 C8")
  give(tab, "rose", "G1 E9")
  give(tab, "sky", "I2 L7")
  give(tab, "kelp", "L8")
  second = "Kelp over Sky at I5. Sky over Kelp at K7. So Kelp would be taller than itself."
  expect reported(tab) == [
    "Coral over Rose at F2. Rose over Coral at E6. So Coral would be taller than itself.",
    second,
  ]
  expect arrows(tab) == "F2>E6 E6>F2 I5>K7 K7>I5"
  expect tab.count(css(".innocent, .ring-badge")) == 0

  tab.press("escape")
  tab.click(foot("F1"))
  expect reported(tab) == [second] and arrows(tab) == "I5>K7 K7>I5"
  expect tab.count(css(".innocent")) == 3
  expect tab.count(css(".innocent.crab-sky, .innocent.crab-kelp")) == 0
  expect tab.count(css("#ring-E6 .ring-badge")) == 1
  expect message(tab).starts_with("No ranking can satisfy")
}

test "two circles through one ring each have their own arrows" {
  tab = open_tab("/?seabed=9")
  give(tab, "kelp", "H1 K8 A3")
  give(tab, "violet", "F1 C10")
  give(tab, "rose", "G1 A1")
  expect reported(tab) == [
    "Kelp over Violet at G2. Violet over Kelp at H5. So Kelp would be taller than itself.",
    "Kelp over Rose at G2. Rose over Kelp at C3. So Kelp would be taller than itself.",
  ]
  expect arrows(tab) == "G2>H5 H5>G2 G2>C3 C3>G2"
  expect tab.count(css(".innocent, .ring-badge")) == 0
}

test "a crossing that's in two circles is shown in both, after a reload too" {
  tab = open_tab("/?seabed=6")
  give(tab, "coral", "D1 A8")
  give(tab, "amber", "C1 G8")
  give(tab, "kelp", "C9 I9 E1")
  if each(false, true) { tab.reload() }
  expect reported(tab) == [
    "Amber over Coral at D2. Coral over Kelp at C6. Kelp over Amber at G7. So Amber would be taller than itself.",
    "Amber over Kelp at D2. Kelp over Amber at G7. So Amber would be taller than itself.",
  ]
  expect arrows(tab) == "D2>C6 C6>G7 G7>D2 D2>G7 G7>D2"
  expect tab.count(css(".innocent, .ring-badge")) == 0
}
