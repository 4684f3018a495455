// Steps and questions that the page tests share.
import test_tabs { BrowserTab, css }

pub fn body(crab: Str) -> Text { css("#body-{crab}") }

pub fn foot(label: Str) -> Text { css("#foot-{label}") }

// Chooses a crab, and then each of some feet, such as "A3 D1".
pub fn give(tab: BrowserTab, crab: Str, feet: Str) {
  tab.click(body(crab))
  for label in feet.words() { tab.click(foot(label)) }
}

pub fn message(tab: BrowserTab) -> Text { tab.texts(css(".message p")).join("") }

// The caption and the title that are beside the seabed.
pub fn heading(tab: BrowserTab) -> List<Text> { tab.texts(css("hgroup .caption, hgroup h2")) }

pub fn leg_count(tab: BrowserTab) -> Int { tab.count(css(".leg")) }

// Such as "3 of 8". Unlike the legs, it's still there during the walk.
pub fn feet_tally(tab: BrowserTab) -> Text { tab.texts(css(".tally strong"))[0] }

pub fn ranking(tab: BrowserTab) -> List<Text> { tab.texts(css(".rank strong")) }

// Leaves only the ranking to do, in which Sky belongs over Coral.
pub fn place_first_seabed(tab: BrowserTab) {
  give(tab, "coral", "D1 A3 G3 D7")
  give(tab, "sky", "C1 G1 F5 E7")
}
