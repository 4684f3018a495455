// A title once it has left the workshop: in a link, beside the seabed and in Unfinished.
import test_tabs { BrowserTab, css, open_tab }
import ./helpers { pair_code, pair_link_id, the_pair }
import ./page_steps {
  feet_tally, foot, give, heading, open_phone, saved_games, take_hints, visit_seabed,
}
import ./picker_steps { listed, place_a_leg_on, shallows }
import ./workshop_steps {
  draw, draw_pair, go_to_workshop, link_of, send_to_friend, set_title, store_draft,
}

with test_tabs

test "a friend sees the title in place of Homemade, and again after a reload" {
  set_time_limit(120s)
  tab = open_tab("/?workshop")
  draw_pair(tab)
  set_title(tab, "  Low Tide ")
  friend = send_to_friend(tab)
  for _ in 0..2 {
    expect heading(friend) == ["Homemade, 2 crabs", "Low Tide"] and feet_tally(friend) == "0 of 8"
    friend.reload()
  }

  set_title(tab, "")
  expect link_of(tab) == "/?seabed=made-{pair_code}"
}

test "Copy link and Play carry a title that's still being typed, as plain text" {
  set_time_limit(120s)
  typed = "<b>Kräbbe</b> & 蟹?#%"
  tab = open_tab("/?workshop")
  draw_pair(tab)
  tab.type("Title", typed)
  friend = send_to_friend(tab)
  expect heading(friend) == ["Homemade, 2 crabs", typed] and friend.count(css("h2 b")) == 0

  tab.type("Title", "🦀 1+1=2 %41")
  tab.click("Play")
  expect heading(tab) == ["Homemade, 2 crabs", "🦀 1+1=2 %41"]
}

test "homemade seabeds are listed by their titles, and open with them" {
  set_time_limit(120s)
  tab = open_tab("/?workshop")
  draw_pair(tab)
  set_title(tab, "Low Tide")
  tab.click("Play")
  give(tab, "coral", "D1")
  go_to_workshop(tab)
  tab.click("Start over")
  draw(tab, "Pearl", "B2 E5")
  draw(tab, "Kelp", "F2 C5")
  draw(tab, "Ring", "D4")
  set_title(tab, "High Tide")
  tab.click("Play")
  give(tab, "pearl", "E5")
  tab.reload()
  expect listed(tab) == ["High Tide", "Low Tide"].map(it => "{it}, Homemade, 2 crabs, 1 leg placed")

  tab.click("Seabeds")
  tab.click(css(".unfinished strong", text: "Low Tide"))
  expect heading(tab) == ["Homemade, 2 crabs", "Low Tide"]
  expect tab.name_of(foot("D1")) == "Coral's foot at D1"
}

test "a seabed has one game under any title, and opening it renames its entry without moving it" {
  set_time_limit(120s)
  tab = open_tab("/")
  visit_seabed(tab, pair_link_id("Unplayed"))
  expect saved_games(tab) is none
  for id in [pair_link_id("Low Tide"), "shallows-1"] { place_a_leg_on(tab, id) }

  visit_seabed(tab, pair_link_id("High Tide"))
  expect heading(tab) == ["Homemade, 2 crabs", "High Tide"] and feet_tally(tab) == "1 of 8"
  expect listed(tab) == shallows([1]) + ["High Tide, Homemade, 2 crabs, 1 leg placed"]

  visit_seabed(tab, pair_link_id(none))
  expect heading(tab) == ["2 crabs", "Homemade"] and feet_tally(tab) == "1 of 8"
  expect listed(tab) == shallows([1]) + ["Homemade, 2 crabs, 1 leg placed"]
}

test "two tabs share a game under two titles, and each goes on showing its own" {
  set_time_limit(120s)
  low = open_tab("/?seabed={pair_link_id("Low Tide")}")
  take_hints(low, 1)
  high = open_tab("/?seabed={pair_link_id("High Tide")}")
  expect low.is_enabled("Undo") and listed(low) == ["High Tide, Homemade, 2 crabs, 1 leg placed"]
  take_hints(low, 1)
  expect listed(high) == ["Low Tide, Homemade, 2 crabs, 2 legs placed"]
  expect heading(low)[1] == "Low Tide" and heading(high)[1] == "High Tide"
}

// All of the title's text is inside the box, and that's inside a phone's screen.
fn expect_whole(tab: BrowserTab, box: Str, title: Str) {
  (outer, inner) = (tab.bounding_box(css(box)), tab.bounding_box(css("{box} bdi")))
  expect tab.texts(css("{box} bdi")) == [title] and not tab.overflows_horizontally(css(box))
  expect 0.0 <= outer.x <= inner.x and inner.x + inner.width <= outer.x + outer.width <= 390.0
  expect outer.y <= inner.y and inner.y + inner.height <= outer.y + outer.height
  expect not tab.overflows_horizontally(css("html"))
}

test "on a phone, twenty Ws can be read beside the seabed and in Unfinished" {
  set_time_limit(120s)
  title = "W".repeat(20)
  tab = open_phone("/?workshop", height: 800)
  store_draft(tab, the_pair())
  tab.type("Title", title)
  expect not tab.overflows_horizontally(css("html"))
  tab.tap("Play")
  give(tab, "coral", "D1")
  expect_whole(tab, "hgroup", title)
  tab.tap("Seabeds")
  expect_whole(tab, ".unfinished .tile", title)
  expect not tab.overflows_horizontally(css("dialog"))
}

test "a title's inner spaces are all shown" {
  set_time_limit(120s)
  widths = ["a b", "a    b"].map(title => {
    open_tab("/?seabed={pair_link_id(title)}").bounding_box(css("h2 bdi")).width
  })

  expect widths[1] > widths[0] + 10.0
}
