// "Change this seabed", and the question that it asks before it replaces a draft.
import json
import test_tabs { BrowserTab, css, open_tab }
import ./helpers { high_tide, pair_code, pair_link_id, sketch_of }
import ./page_steps {
  choose_tile, feet_tally, finish_by_hints, hold, leg_count, middle_of, open_phone, saved_games,
  scroll_to, scrolled, tap_at,
}
import ./sketch { Sketch }
import ./workshop_steps {
  cell, draw, draw_pair, link_of, saved_draft, set_title, store_draft, unsettled_feet, verdict_of,
}

with test_tabs

test "a finished seabed can be changed, and Undo brings back the earlier draft" {
  set_time_limit(120s)
  tab = open_tab("/?workshop")
  draw_pair(tab)
  pair = saved_draft(tab)
  choose_tile(tab, "5. Rock, Paper, Pincers")
  expect not tab.is_visible("Change this seabed")
  finish_by_hints(tab)
  games = saved_games(tab)
  expect saved_draft(tab) == pair

  for button in ["Change this seabed", "Replace it"] { tab.click(button) }
  expect verdict_of(tab) == "It's fair. One hint needs heights." and leg_count(tab) == 16
  draw(tab, "Ring", "B2")
  expect unsettled_feet(tab) == "G1 I3 C9"
  for _ in 0..2 { tab.click("Undo") }
  expect saved_draft(tab) == pair and leg_count(tab) == 8 and tab.is_disabled("Undo")

  expect saved_games(tab) == games
  tab.back()
  expect tab.is_visible("Every leg is accounted for.")
  tab.click("Start over")
  expect not tab.is_visible("Change this seabed")
  tab.click("Seabeds")
  expect tab.texts(css(".tile:has(.solved) span")) == ["5. Rock, Paper, Pincers"]
}

test "a homemade seabed's title comes along when it's changed, and the tour's doesn't" {
  set_time_limit(120s)
  address = "/?seabed={pair_link_id("Low Tide")}"
  tab = open_tab(address)
  finish_by_hints(tab)
  tab.click("Change this seabed")
  expect tab.value("Title") == "Low Tide" and link_of(tab) == address

  choose_tile(tab, "5. Rock, Paper, Pincers")
  finish_by_hints(tab)
  for button in ["Change this seabed", "Replace it"] { tab.click(button) }
  expect tab.value("Title") == "" and leg_count(tab) == 16
  tab.click("Undo")
  expect tab.value("Title") == "Low Tide" and link_of(tab) == address
}

// Each piece's name has its spot, and a body's has its list.
fn pieces(tab: BrowserTab) -> List<Text> {
  List.filled_by(tab.count(css(".piece, .ring")), i => {
    tab.name_of(css(":nth-child({i + 1} of .piece, .ring)"))
  })
}

test "the last seabed is changed on a phone, and its link opens the same pieces elsewhere" {
  set_time_limit(5m)
  tab = open_phone("/?seabed=12", height: 800)
  original = pieces(tab)
  finish_by_hints(tab)
  tab.tap("Change this seabed")
  expect verdict_of(tab).starts_with("It's fair.") and not tab.overflows_horizontally(css("html"))
  for target in [css(".palette button", text: "Ring"), cell("E9")] { tab.tap(target) }
  expect unsettled_feet(tab) == "A10 E10"
  tab.tap("Undo")

  address = link_of(tab) else panic("it has a link")
  friend = open_tab(address, browser: "friend")
  expect address.size < 300 and original.size == 7 + 34 + 7
  expect pieces(friend) == original and feet_tally(friend) == "0 of 34"
}

fn is_asking(tab: BrowserTab) -> Bool { tab.is_visible("Replace it") }

// The draft is High Tide, and the tab is on the finished first seabed.
fn finish_beside_high_tide(tab: BrowserTab) {
  store_draft(tab, high_tide())
  finish_by_hints(tab)
}

fn is_high_tide_kept(tab: BrowserTab) -> Bool {
  tab.address() == "/?seabed=1" and saved_draft(tab) == json.encode(high_tide())
}

test "the draft is replaced only once that's agreed, and keeping it changes nothing" {
  set_time_limit(120s)
  tab = open_tab("/?seabed=1")
  finish_beside_high_tide(tab)
  for button in ["Start over", "Undo", "Change this seabed"] { tab.click(button) }
  expect is_high_tide_kept(tab) and tab.texts(css("dialog bdi")) == ["High Tide"]
  expect tab.is_focused("Keep my draft")
  tab.press(each("escape", "enter"))
  expect not is_asking(tab) and is_high_tide_kept(tab) and tab.is_focused("Change this seabed")
  tab.click("Redo")
  expect feet_tally(tab) == "0 of 8"
  tab.click("Undo")

  tab.double_click("Change this seabed")
  expect is_high_tide_kept(tab)
  tab.click("Replace it")
  expect tab.value("Title") == "" and link_of(tab) == "/?seabed=made-{pair_code}"
  tab.click("Undo")
  expect tab.value("Title") == "High Tide" and saved_draft(tab) == json.encode(high_tide())
}

test "a key that's held on Change this seabed only asks" {
  set_time_limit(120s)
  (tab, key) = (open_tab("/?seabed=1"), each("enter", "space"))
  finish_beside_high_tide(tab)
  tab.focus("Change this seabed")
  hold(tab, key, 3)
  expect is_asking(tab) and is_high_tide_kept(tab)
}

test "however a phone is scrolled, Replace it never comes up where a second tap would land" {
  set_time_limit(5m)
  tab = open_phone("/?seabed=1")
  finish_beside_high_tide(tab)
  for top in 0..=480 by 40 {
    scroll_to(tab, F64(top))
    pressed = tab.bounding_box("Change this seabed")
    tap_at(tab, middle_of(tab, "Change this seabed"))
    expect is_high_tide_kept(tab) and not tab.bounding_box("Replace it").overlaps(pressed)
    tab.tap("Keep my draft")
  }

  for button in ["Change this seabed", "Replace it"] { tab.tap(button) }
  expect leg_count(tab) == 8 and scrolled(tab) == 0.0
}

test "nothing is asked of an empty draft, or of the same seabed with the same title" {
  set_time_limit(120s)
  tab = open_tab("/?seabed=1")
  finish_by_hints(tab)
  tab.click("Change this seabed")
  expect link_of(tab) == "/?seabed=made-{pair_code}"
  set_title(tab, "Low Tide")
  tab.click("Play")
  finish_by_hints(tab)
  tab.click("Change this seabed")
  expect tab.value("Title") == "Low Tide"

  choose_tile(tab, "1. After You")
  tab.click("Change this seabed")
  expect is_asking(tab)
}

test "the question goes by a draft that another tab made" {
  set_time_limit(120s)
  one = open_tab("/?seabed=1")
  finish_by_hints(one)
  other = open_tab("/?workshop")
  draw(other, "Pearl", "B2")
  one.click("Change this seabed")
  expect is_asking(one) and one.count(css("dialog bdi")) == 0
  one.click("Keep my draft")
  for _ in 0..2 {
    expect other.name_of(cell("B2")) == "Pearl at B2 has no legs"
    other.reload()
  }
}

test "agreeing to replace one draft doesn't replace another that has been saved since" {
  set_time_limit(120s)
  tab = open_tab("/?seabed=1")
  finish_beside_high_tide(tab)
  tab.click("Change this seabed")
  unheard = Sketch { title: "Ebb" }
  store_draft(tab, unheard, is_heard: false)
  tab.click("Replace it")
  expect saved_draft(tab) == json.encode(unheard) and tab.texts(css("dialog bdi")) == ["Ebb"]
  tab.click("Replace it")
  tab.click("Undo")
  expect saved_draft(tab) == json.encode(unheard) and tab.value("Title") == "Ebb"
}

test "a draft that the tab never heard of is the one that Undo brings back" {
  tab = open_tab("/?seabed=1")
  finish_by_hints(tab)
  unheard = sketch_of(8, "rose A1 A4")
  store_draft(tab, unheard, is_heard: false)
  for button in ["Change this seabed", "Replace it"] { tab.click(button) }
  expect leg_count(tab) == 8
  tab.click("Undo")
  expect saved_draft(tab) == json.encode(unheard)
}
