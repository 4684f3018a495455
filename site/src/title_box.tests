// When the text in the workshop's box becomes the draft's title, and when it stays or goes.
import json
import test_tabs { BrowserTab, css, open_tab }
import ./helpers { pair_code, pair_link_id, the_pair, titled_pair }
import ./page_steps { heading, leg_count, middle_of, open_phone, scroll_to, tap_at }
import ./sketch { Sketch }
import ./titles { Title }
import ./workshop_steps {
  cell, draw, draw_pair, go_to_workshop, link_of, saved_draft, send_to_friend, set_title,
  store_draft, verdict_of,
}

with test_tabs

const too_long = "A title has up to 20 characters, and that one has 21."

fn chosen_tool(tab: BrowserTab) -> List<Text> { tab.texts(css(".palette [aria-pressed='true']")) }

fn reason_by_box(tab: BrowserTab) -> List<Text> { tab.texts(css(".title-box small")) }

fn expect_too_long(tab: BrowserTab) {
  expect tab.value("Title") == "Rock, Paper, Pincers!" and reason_by_box(tab) == [too_long]
  expect tab.is_disabled("Play") and tab.is_disabled("Copy link")
  expect not tab.is_visible("The link") and tab.count(css(".toast")) == 0
}

test "a title loses the spaces at its ends, leaves the draft fair, and is the same after a reload" {
  set_time_limit(120s)
  tab = open_tab("/?workshop")
  draw_pair(tab)
  expect tab.value("Title") == ""
  set_title(tab, "  Low Tide ")
  for _ in 0..2 {
    expect tab.value("Title") == "Low Tide" and verdict_of(tab).starts_with("It's fair.")
    tab.reload()
  }
}

test "each title is one step for Undo, a refused one is none, and Start over clears it" {
  set_time_limit(120s)
  tab = open_tab("/?workshop")
  draw_pair(tab)
  set_title(tab, "Low Tide")
  set_title(tab, "Rock, Paper, Pincers!")
  expect_too_long(tab)
  set_title(tab, "Rock, Paper, Pincers")
  expect tab.value("Title") == "Rock, Paper, Pincers" and chosen_tool(tab) == ["Ring"]
  expect tab.count(css(".notice")) == 0

  tab.click("Undo")
  expect tab.value("Title") == "Low Tide"
  tab.click("Undo")
  expect tab.value("Title") == "" and tab.count(css(".ring")) == 1
  for button in ["Redo", "Start over"] { tab.click(button) }
  expect tab.value("Title") == "" and leg_count(tab) == 0
  tab.click("Undo")
  expect tab.value("Title") == "Low Tide" and leg_count(tab) == 8
}

test "leaving the box sets the title, which alone is something to start over from" {
  tab = open_tab("/?workshop")
  tab.type("Title", "Low Tide")
  expect saved_draft(tab) is none and tab.is_disabled("Start over")
  tab.press("tab")
  expect open_tab("/?workshop").value("Title") == "Low Tide" and tab.is_enabled("Start over")

  set_title(tab, "Low Tide ")
  expect tab.value("Title") == "Low Tide"
  tab.click("Undo")
  expect tab.value("Title") == "" and tab.is_disabled("Undo")
}

test "a title that's still in the box is set by a reload, and by Back" {
  set_time_limit(120s)
  tab = open_tab("/?seabed=1")
  go_to_workshop(tab)
  draw_pair(tab)
  tab.type("Title", "Low Tide")
  tab.reload()
  expect tab.value("Title") == "Low Tide"
  expect link_of(tab) == "/?seabed=made-AABMAABvAAB3AAAgAABUAABpAABkAABl.{pair_code}"

  tab.type("Title", "Ebb")
  tab.back()
  tab.forward()
  expect tab.value("Title") == "Ebb"
}

test "a title that's still in the box is set before a leg that a finger drags" {
  set_time_limit(120s)
  tab = open_phone("/?workshop")
  draw(tab, "Pearl", "B2")
  tab.type("Title", "Drag")
  tab.finger_down(cell("B2"), 19.0, 19.0)
  tab.finger_move(cell("E5"), 19.0, 19.0)
  tab.finger_up()
  expect leg_count(tab) == 1
  tab.tap("Undo")
  expect leg_count(tab) == 0 and tab.value("Title") == "Drag"
  tab.tap("Undo")
  expect tab.value("Title") == "" and tab.count(css("#body-pearl")) == 1
}

// The pair is drawn, Sky is chosen, and there's a step to undo.
fn open_pair() -> BrowserTab {
  tab = open_tab("/?seabed=1")
  store_draft(tab, Sketch { ..the_pair(), size: 8 })
  go_to_workshop(tab)
  tab.click("Shrink the grid")
  draw(tab, "Sky", "")
  tab
}

// On some phones, a tap on a button leaves the focus where it was.
fn press_from_box(tab: BrowserTab, target: Str) { tab.fire_event(target, "click") }

test "whatever edit comes next, the title in the box is one step before it" {
  set_time_limit(120s)
  tab = open_pair()
  tab.type("Title", " Ebb ")
  press_from_box(
    tab,
    each(cell("A5"), cell("E7"), "Grow the grid", "Remove Sky", "Make Coral taller", "Start over"),
  )

  for title in ["Ebb", ""] {
    tab.click("Undo")
    expect saved_draft(tab) == json.encode(titled_pair(title)) and tab.value("Title") == title
  }
}

type Exit = reload | back | other_address | close | hide | play

test "however the workshop is left, the title in the box is saved" {
  set_time_limit(120s)
  tab = open_pair()
  tab.type("Title", " Ebb ")
  match each(Exit.all) {
    :reload => tab.reload()
    :back => tab.back()
    :other_address => tab.visit("/?seabed=2")
    :close => tab.close()
    :hide => tab.hide()
    :play => press_from_box(tab, "Play")
  }

  expect saved_draft(open_tab("/?workshop")) == json.encode(titled_pair("Ebb"))
}

test "Enter in the box puts a refusal away only if something has been typed" {
  set_time_limit(120s)
  tab = open_tab("/?workshop")
  draw(tab, "Coral", "A1 A2")
  tab.press_in("Title", "enter")
  expect tab.count(css(".notice")) == 1
  set_title(tab, each("Ebb", "Rock, Paper, Pincers!"))
  expect tab.count(css(".notice")) == 0
}

test "drawing goes on while the title is too long, and the reason stays by the box" {
  set_time_limit(120s)
  tab = open_tab("/?workshop")
  draw(tab, "Coral", "A1")
  tab.type("Title", "Rock, Paper, Pincers!")
  tab.click(cell("A3"))
  expect leg_count(tab) == 1 and tab.value("Title") == "Rock, Paper, Pincers!"
  expect reason_by_box(tab) == [too_long] and open_tab("/?workshop").value("Title") == ""
}

test "text that's too long in an empty workshop leaves nothing to undo, start over from or save" {
  tab = open_tab("/?workshop")
  set_title(tab, "Rock, Paper, Pincers!")
  expect reason_by_box(tab) == [too_long]
  expect tab.is_disabled("Undo") and tab.is_disabled("Start over") and saved_draft(tab) is none
}

test "a title that's too long stays to be shortened, and until then there's no link" {
  set_time_limit(120s)
  tab = open_phone("/?workshop")
  store_draft(tab, titled_pair("Low Tide"))
  scroll_to(tab, 200.0)
  tab.type("Title", "Rock, Paper, Pincers!")
  tap_at(tab, middle_of(tab, "Copy link"))
  expect tab.copied() is none
  expect_too_long(tab)
  tab.tap("Grow the grid")
  expect_too_long(tab)

  for key in ["end", "backspace"] { tab.press_in("Title", key) }
  expect reason_by_box(tab).is_empty() and tab.is_visible("The link")
  friend = send_to_friend(tab)
  expect heading(friend)[1] == "Rock, Paper, Pincers"
  tab.tap("Undo")
  expect tab.value("Title") == "Low Tide" and tab.is_visible("8 wide")
  tab.type("Title", "Rock, Paper, Pincers!")
  tab.reload()
  expect tab.value("Title") == "Low Tide"
}

test "text that's too long outlasts all but Undo, Redo, Start over and leaving" {
  set_time_limit(5m)
  tab = open_pair()
  for title in ["Low Tide", "Ebb"] { set_title(tab, title) }
  tab.click("Undo")
  tab.type("Title", "Rock, Paper, Pincers!")
  (step, box) = each<(Text, Text?)>(
    ("enter", none),
    ("tab", none),
    ("hide", none),
    ("another tab", none),
    ("Make Coral taller", none),
    ("Shrink the grid", none),
    (css(".palette button", text: "Ring"), none),
    ("Undo", ""),
    ("Redo", "Ebb"),
    ("Start over", ""),
    ("back", "Low Tide"),
  )
  match step {
    "enter" | "tab" => tab.press(step)
    "hide" => {
      tab.hide()
      tab.show()
    }
    "back" => {
      tab.back()
      tab.forward()
    }
    "another tab" => open_tab("/?workshop").click("Grow the grid")
    else => tab.click(step)
  }

  if box is some(title) {
    expect tab.value("Title") == title and reason_by_box(tab).is_empty()
  } else {
    expect_too_long(tab)
    expect open_tab("/?workshop").value("Title") == "Low Tide"
  }
}

test "at any length, the link has the title that's in the box, or there's no link" {
  set_time_limit(5m)
  (letter, length) = (each("W", "🦀"), each(0, 1, 20, 21, 40))
  tab = open_pair()
  set_title(tab, "Low Tide")
  tab.type("Title", " {letter.repeat(length)} ")
  expect tab.is_enabled("Play") == (length <= 20) and tab.is_enabled("Copy link") == (length <= 20)
  expect tab.is_visible("The link") == (length <= 20)
  if length > 20 { return }

  id = pair_link_id(Title.of(letter.repeat(length)))
  press_from_box(tab, "Copy link")
  expect tab.copied() == tab.value("The link") and tab.value("The link").ends_with("?seabed={id}")
  press_from_box(tab, "Play")
  expect tab.address() == "/?seabed={id}"
}

test "two tabs share the title, and one that missed the other's edit drops its own" {
  (one, other) = (open_tab("/?workshop"), open_tab("/?workshop"))
  set_title(one, "Low Tide")
  expect other.value("Title") == "Low Tide"

  unheard = titled_pair("High Tide")
  store_draft(one, unheard, is_heard: false)
  set_title(one, "Ebb")
  expect one.value("Title") == "High Tide" and saved_draft(one) == json.encode(unheard)
}
