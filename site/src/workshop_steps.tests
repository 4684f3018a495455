// Steps and questions that the workshop's page tests share.
import test_tabs { BrowserTab, css }

pub fn cell(label: Str) -> Text { css("#spot-{label}") }

// Chooses a crab or Ring, and then each of some spots, such as "D3 D1".
pub fn draw(tab: BrowserTab, tool: Str, spots: Str) {
  tab.click(css(".palette button", text: tool))
  for label in spots.words() { tab.click(cell(label)) }
}

pub fn shrink_to_seven(tab: BrowserTab) {
  for _ in 0..2 { tab.click("Shrink the grid") }
}

pub fn draw_pair(tab: BrowserTab, ring: Str = "D6") {
  shrink_to_seven(tab)
  draw(tab, "Coral", "D3 D1 A3 G3 D7")
  draw(tab, "Sky", "C5 E7 F5 C1 G1")
  tab.click("Make Sky taller")
  draw(tab, "Ring", ring)
}

pub fn list_of(tab: BrowserTab, crab: Str) -> Text {
  tab.texts(css("#body-{crab} .reach")).join(" ")
}

pub fn saved_draft(tab: BrowserTab) -> Text? { tab.stored(:local, "draft") }
