// Steps and questions that the tests of Unfinished share.
import test_tabs { BrowserTab, css }
import ./page_steps { take_hints, visit_seabed, wait_for_crabs }

pub fn place_a_leg_on(tab: BrowserTab, id: Str) {
  visit_seabed(tab, id)
  take_hints(tab, 1)
}

// The lines of each entry in the open dialog.
pub fn entries(tab: BrowserTab) -> List<Text> {
  tab.texts(css(".unfinished .tile > *")).chunks(3).map(lines => lines.join(", "))
}

pub fn listed(tab: BrowserTab) -> List<Text> {
  tab.click("Seabeds")
  found = entries(tab)
  expect tab.is_visible("Unfinished") == not found.is_empty()
  tab.click("Close")
  found
}

pub fn one_leg_on(title: Str, seed: Int) -> Text { "{title}, Wild seabed {seed}, 1 leg placed" }

pub fn shallows(seeds: [Int]) -> List<Text> { seeds.map(seed => one_leg_on("The Shallows", seed)) }

pub fn choose_entry(tab: BrowserTab, seed: Int) {
  tab.click(css(".unfinished small", text: "Wild seabed {seed}"))
  wait_for_crabs(tab)
}
