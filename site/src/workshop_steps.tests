// Steps and questions that the workshop's page tests share.
import json
import test_tabs { BrowserTab, css, open_tab }
import ./page_steps { choose_tile }
import ./sketch { Sketch }

pub fn cell(label: Str) -> Text { css("#spot-{label}") }

pub fn go_to_workshop(tab: BrowserTab) { choose_tile(tab, "Make a seabed") }

// Chooses a crab or Ring, and then each of some spots, such as "D3 D1".
pub fn draw(tab: BrowserTab, tool: Str, spots: Str) {
  tab.click(css(".palette button", text: tool))
  for label in spots.words() { tab.click(cell(label)) }
}

pub fn shrink_to_seven(tab: BrowserTab) {
  for _ in 0..2 { tab.click("Shrink the grid") }
}

pub fn draw_pair(tab: BrowserTab, ring: Str = "D6") {
  shrink_to_seven(tab)
  draw(tab, "Coral", "D3 D1 A3 G3 D7")
  draw(tab, "Sky", "C5 E7 F5 C1 G1")
  tab.click("Make Sky taller")
  draw(tab, "Ring", ring)
}

pub fn set_title(tab: BrowserTab, typed: Str) {
  tab.type("Title", typed)
  tab.press("enter")
}

pub fn list_of(tab: BrowserTab, crab: Str) -> Text {
  tab.texts(css("#body-{crab} .reach")).join(" ")
}

pub fn saved_draft(tab: BrowserTab) -> Text? { tab.stored(:local, "draft") }

// Saves a draft as another tab would.
pub fn store_draft(tab: BrowserTab, drawn: Sketch, is_heard: Bool = true) {
  tab.store(:local, "draft", json.encode(drawn), is_heard: is_heard)
}

pub fn verdict_of(tab: BrowserTab) -> Text { tab.texts(css(".verdict-card p")).join("") }

// The feet that are marked as unsettled, in reading order.
pub fn unsettled_feet(tab: BrowserTab) -> Text {
  ids = List.filled_by(tab.count(css(".unsettled")), i => {
    tab.attribute(css(":nth-child({i + 1} of .unsettled)"), "id")
      else panic("an unsettled foot has no id")
  })

  ids.join(" ").replace("unsettled-", "")
}

// What Copy link gives, after the site's address.
pub fn link_of(tab: BrowserTab) -> Text? {
  expect tab.is_visible("Play") == tab.is_visible("Copy link")
  if not tab.is_visible("Copy link") { return none }
  tab.click("Copy link")
  whole = tab.copied() else panic("nothing was copied")
  expect whole.starts_with("http") and tab.value("The link") == whole
  "/?{whole.cut('?').1 else panic("the link names no seabed")}"
}

// Opens the draft's link in another browser.
pub fn send_to_friend(tab: BrowserTab) -> BrowserTab {
  open_tab(link_of(tab) else panic("it has a link"), browser: "friend")
}
