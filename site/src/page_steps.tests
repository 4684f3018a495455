// Steps and questions that the page tests share.
import test_tabs { BrowserTab, becomes_true, css, open_blank_tab, open_tab, wait }
import ./point { Point }

pub fn body(crab: Str) -> Text { css("#body-{crab}") }

pub fn foot(label: Str) -> Text { css("#foot-{label}") }

// Chooses a crab, and then each of some feet, such as "A3 D1".
pub fn give(tab: BrowserTab, crab: Str, feet: Str) {
  tab.click(body(crab))
  for label in feet.words() { tab.click(foot(label)) }
}

pub fn message(tab: BrowserTab) -> Text { tab.texts(css(".message p")).join("") }

// The caption and the title that are beside the seabed.
pub fn heading(tab: BrowserTab) -> List<Text> { tab.texts(css("hgroup .caption, hgroup h2")) }

pub fn leg_count(tab: BrowserTab) -> Int { tab.count(css(".leg")) }

// Such as "3 of 8". Unlike the legs, it's still there during the walk.
pub fn feet_tally(tab: BrowserTab) -> Text { tab.texts(css(".tally strong"))[0] }

pub fn ranking(tab: BrowserTab) -> List<Text> { tab.texts(css(".rank strong")) }

pub fn saved_games(tab: BrowserTab) -> Text? { tab.stored(:local, "progress") }

// A wild seabed takes a while to generate.
pub fn wait_for_crabs(tab: BrowserTab) {
  expect becomes_true(10s, () => tab.count(css(".board")) == 1)
}

pub fn open_seabed(id: Str) -> BrowserTab {
  tab = open_tab("/?seabed={id}")
  wait_for_crabs(tab)
  tab
}

pub fn visit_seabed(tab: BrowserTab, id: Str) {
  tab.visit("/?seabed={id}")
  wait_for_crabs(tab)
}

// Chooses a tile in the Seabeds dialog, such as "1. After You" or "The Reef".
pub fn choose_tile(tab: BrowserTab, tile: Str) {
  tab.click("Seabeds")
  tab.click(css(".tile > span, .tile > strong", text: tile))
}

// Presses each of some keys, such as "tab ctrl+z".
pub fn press_all(tab: BrowserTab, keys: Str) {
  for key in keys.words() { tab.press(key) }
}

// Holds a key, or the last key of a chord such as "shift+enter" with the others down too.
pub fn hold(tab: BrowserTab, chord: Str, repeats: Int) {
  (key, rest) = chord.cut('+')
  tab.key_down(key)
  if rest is some(later) {
    hold(tab, later, repeats)
  } else {
    for _ in 0..repeats { tab.key_repeat(key) }
  }

  tab.key_up(key)
}

// Leaves only the ranking to do, in which Sky belongs over Coral.
pub fn place_first_seabed(tab: BrowserTab) {
  give(tab, "coral", "D1 A3 G3 D7")
  give(tab, "sky", "C1 G1 F5 E7")
}

pub fn solve_first_seabed(tab: BrowserTab) {
  place_first_seabed(tab)
  expect tab.count(css(".finale")) == 0
  tab.click("Make Sky taller")
}

// A hint is shown by one press, and followed by another.
pub fn take_hints(tab: BrowserTab, count: Int) {
  for _ in 0..2 * count { tab.press("h") }
}

pub fn finish_by_hints(tab: BrowserTab) {
  while not tab.is_visible("Next seabed") { tab.press("h") }
}

pub fn open_phone(address: Str, width: Int = 390, height: Int = 760) -> BrowserTab {
  tab = open_blank_tab()
  tab.add_touch_screen()
  tab.resize(width, height)
  tab.set_frame_rate(4)
  tab.visit(address)
  tab
}

pub fn scrolled(tab: BrowserTab) -> F64 { -tab.bounding_box(css(".sea")).y }

// Stops early at the page's foot.
pub fn scroll_to(tab: BrowserTab, top: F64) {
  tab.scroll_by(css(".sea"), 0.0, top - scrolled(tab))
  wait(500ms)
}

pub fn middle_of(tab: BrowserTab, target: Str) -> Point {
  box = tab.bounding_box(target)
  Point { x: box.x + box.width / 2.0, y: box.y + box.height / 2.0 }
}

// Taps whatever is at a point of the window, every half second.
pub fn tap_at(tab: BrowserTab, at: Point, times: Int = 1) {
  for _ in 0..times {
    tab.finger_down(css(".sea"), at.x, at.y + scrolled(tab))
    tab.finger_up()
    wait(500ms)
  }
}
