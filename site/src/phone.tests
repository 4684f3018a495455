// A phone's layout, in which a finger that stays on one spot goes on pressing the same tool.
import json
import random
import test_tabs { BrowserTab, css, open_tab, wait }
import ./helpers { high_tide }
import ./page_steps {
  feet_tally, finish_by_hints, foot, give, middle_of, open_phone, scroll_to, scrolled,
  solve_first_seabed, tap_at,
}
import ./point { Point }
import ./workshop_steps { draw, saved_draft, store_draft }

with test_tabs

test "the tools are under the seabed in a narrow or upright window, and otherwise beside it" {
  set_time_limit(120s)
  (width, height, is_phone) = each(
    (800, 600, true),
    (1024, 1366, true),
    (801, 600, false),
    (1024, 768, false),
    (1025, 1366, false),
  )

  tab = open_tab("/?seabed=1")
  tab.resize(width, height)
  (pool, line) = (tab.bounding_box(css(".pool")), tab.bounding_box(css(".message")))
  for tool in ["Hint", "Undo", "Redo"] {
    box = tab.bounding_box(tool)
    if is_phone {
      expect pool.y + pool.height <= box.y and box.y + box.height <= line.y
    } else {
      expect pool.x + pool.width <= box.x
    }
  }
}

test "a phone has room for the page, and scrolls back up for the walk" {
  tab = open_tab("/")
  tab.resize(340, 600)
  expect not tab.overflows_horizontally(css("html"))
  solve_first_seabed(tab)
  wait(500ms)
  expect tab.bounding_box(css(".finale")).y > -1.0
}

test "on a phone, the heading comes before the tools, the title and the verdict" {
  set_time_limit(120s)
  tab = open_tab("/?workshop")
  tab.resize(390, 800)
  tops = [".pool", "h2", ".palette", ".tools", ".title-box", ".verdict-card"].map(
    it => tab.bounding_box(css(it)).y
  )
  for i in 1..tops.size { expect tops[i - 1] < tops[i] }
}

fn is_on_first_seabed(tab: BrowserTab) -> Bool {
  tab.address() == "/?seabed=1" and tab.count(css("dialog")) == 0
}

test "three taps on Undo go back through a finished seabed, and three on Redo return" {
  set_time_limit(5m)
  tab = open_phone("/?seabed=1", width: each(360, 390, 430))
  store_draft(tab, high_tide())
  finish_by_hints(tab)
  tab.tap("Start over")
  give(tab, "coral", "D1")

  tap_at(tab, middle_of(tab, "Undo"), times: 3)
  expect is_on_first_seabed(tab) and not tab.is_visible("Next seabed")
  expect tab.texts(css(".tally strong")) == ["8 of 8", "0 of 1"]
  tap_at(tab, middle_of(tab, "Redo"), times: 3)
  expect feet_tally(tab) == "1 of 8" and tab.name_of(foot("D1")) == "Coral's foot at D1"
  expect saved_draft(tab) == json.encode(high_tide())
}

test "on a page that's scrolled, taps to spare on Redo and on Hint do nothing" {
  set_time_limit(5m)
  tab = open_phone("/?seabed=1")
  finish_by_hints(tab)
  for _ in 0..2 { tab.tap("Undo") }
  scroll_to(tab, 100.0)
  expect scrolled(tab) == 100.0
  tap_at(tab, middle_of(tab, "Redo"), times: 3)
  expect is_on_first_seabed(tab) and tab.is_visible("See the tangle")

  tab.tap("Start over")
  scroll_to(tab, 100.0)
  hint = tab.bounding_box("Hint")
  tap_at(tab, Point { x: hint.x + hint.width - 4.0, y: hint.y + 4.0 }, times: 30)
  expect is_on_first_seabed(tab) and tab.is_visible("See the tangle")
}

// Where the tools are in the window.
type Sight = unscrolled | head | foot

const phones: List<(Int, Sight)> = [(360, :unscrolled), (360, :head), (430, :head), (390, :foot)]

fn bring_tools_to(tab: BrowserTab, sight: Sight, width: Int) {
  scroll_to(tab, 0.0)
  top = tab.bounding_box(css(".tools")).y
  match sight {
    :unscrolled => {}
    :head => scroll_to(tab, top + 8.0)
    :foot => tab.resize(width, top.to_int_clamped(0, 760) + 40)
  }
}

type Tool = hint | undo | redo

// Each tap has to leave every tool just where it was.
fn expect_tools_stay(tab: BrowserTab, tapped: [Tool]) {
  boxes = tab.bounding_boxes(css(".tools button"))
  for tool in tapped {
    target = match tool {
      :hint => css(".tools .primary")
      :undo => "Undo"
      :redo => "Redo"
    }

    tap_at(tab, middle_of(tab, target))
    expect tab.bounding_boxes(css(".tools button")) == boxes
  }
}

test "no tool moves as hints, a circle and the finished seabed come and go" {
  set_time_limit(10m)
  (width, sight) = each(phones)
  tab = open_phone("/?seabed=4", width: width)
  give(tab, "sky", "H3 A4 D1")
  give(tab, "coral", "C2 G1 G5 A5")
  give(tab, "kelp", "H1 A3 H5 F7")
  expect tab.count(css(".circle")) == 1
  bring_tools_to(tab, sight, width)

  expect_tools_stay(tab, [:undo, :redo])
  for _ in 0..30 {
    if not tab.is_visible("Next seabed") { expect_tools_stay(tab, [:hint]) }
  }

  expect tab.is_visible("Next seabed")
  var rng = random.new(width)
  expect_tools_stay(tab, [:undo, :redo])
  expect_tools_stay(tab, List.filled_by(8, _ => Tool.all[rng.below(3)]))
}

test "no tool moves in the workshop as a refusal, the link and the ranking come and go" {
  set_time_limit(10m)
  (width, sight) = each(phones)
  tab = open_phone("/?workshop", width: width)
  draw(tab, "Pearl", "B2 E5")
  draw(tab, "Violet", "F2 C5")
  draw(tab, "Ring", "D4")
  draw(tab, "Violet", "B6")
  expect tab.is_visible("Play") and tab.count(css(".notice")) == 1
  bring_tools_to(tab, sight, width)

  expect_tools_stay(tab, List.filled(5, Tool.undo))
  expect tab.count(css(".body")) == 0
  expect_tools_stay(tab, List.filled(5, Tool.redo))
  expect tab.is_visible("Play")
}
