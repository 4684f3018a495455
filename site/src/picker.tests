import test_tabs { BrowserTab, css, open_tab, wait }
import ./helpers { pair_code, pair_link_id, swappable_code }
import ./page_steps {
  choose_tile, feet_tally, foot, give, heading, leg_count, open_phone, press_all, saved_games,
  solve_first_seabed, take_hints, visit_seabed, wait_for_crabs,
}
import ./workshop_steps { draw, draw_pair, go_to_workshop, set_title }

with test_tabs

test "choosing a seabed opens it, and Back returns to the last" {
  tab = open_tab("/")
  give(tab, "coral", "D1")
  choose_tile(tab, "4. Over and Under")
  expect tab.address() == "/?seabed=4"
  expect tab.texts(css("h2")) == ["Over and Under"]
  expect tab.count(css(".foot")) == 12 and leg_count(tab) == 0
  tab.back()
  expect tab.texts(css("h2")) == ["After You"]
}

test "a wild seabed's address gives a friend the same crabs" {
  tab = open_tab("/")
  choose_tile(tab, "The Shallows")
  friend = open_tab(tab.address(), browser: "friend")
  for it in [tab, friend] { wait_for_crabs(it) }
  expect tab.count(css(".body")) == 4
  expect friend.texts(css(".reach")) == tab.texts(css(".reach"))
}

test "today's tide changes overnight" {
  tab = open_tab("/")
  var addresses = List<Text>()
  for pause in [0s, 1s, 24h] {
    wait(pause)
    choose_tile(tab, "Today's Tide")
    addresses.push(tab.address())
  }

  expect addresses[0] == addresses[1] and addresses[1] != addresses[2]
}

test "a wild seabed that's left while it loads doesn't turn up later" {
  tab = open_tab("/?seabed=shallows-1")
  expect tab.is_visible("The crabs are piling in…")
  choose_tile(tab, "1. After You")
  wait(1s)  // The wild one would have loaded by now.
  expect tab.count(css(".body")) == 2
}

test "a broken link says so, and opens a seabed anyway" {
  tab = open_tab("/?seabed=99")
  expect tab.is_visible("That link doesn't lead to a seabed, so here's another.")
  expect tab.texts(css("h2")) == ["After You"]
}

test "Back returns to the seabed that a visit began on, even once it's solved" {
  tab = open_tab(each("/", "/?seabed=99"))
  solve_first_seabed(tab)
  tab.click("Next seabed")
  tab.back()
  expect tab.texts(css("h2")) == ["After You"] and leg_count(tab) == 8
}

test "a reload stays on the seabed that a visit began on, even once it's solved" {
  tab = open_tab("/")
  solve_first_seabed(tab)
  tab.click("Start over")
  give(tab, "coral", "D1")
  tab.reload()
  expect tab.texts(css("h2")) == ["After You"] and leg_count(tab) == 1
}

test "choosing the seabed that's already open keeps its Undo history" {
  tab = open_tab("/")
  give(tab, "coral", "D1 G3")
  tab.click("Start over")
  choose_tile(tab, "1. After You")
  tab.click("Undo")
  expect leg_count(tab) == 2
}

fn place_a_leg_on(tab: BrowserTab, id: Str) {
  visit_seabed(tab, id)
  take_hints(tab, 1)
}

// The lines of each entry in the open dialog.
fn entries(tab: BrowserTab) -> List<Text> {
  tab.texts(css(".unfinished .tile > *")).chunks(3).map(lines => lines.join(", "))
}

fn listed(tab: BrowserTab) -> List<Text> {
  tab.click("Seabeds")
  found = entries(tab)
  expect tab.is_visible("Unfinished") == not found.is_empty()
  tab.click("Close")
  found
}

fn one_leg_on(title: Str, seed: Int) -> Text { "{title}, Wild seabed {seed}, 1 leg placed" }

fn choose_entry(tab: BrowserTab, seed: Int) {
  tab.click(css(".unfinished small", text: "Wild seabed {seed}"))
  wait_for_crabs(tab)
}

test "begun wild seabeds are listed by their latest change, and lead back to their games" {
  set_time_limit(120s)
  tab = open_tab("/")
  expect listed(tab) == []
  visit_seabed(tab, "trench-7")
  give(tab, "amber", "A4")
  for id in ["reef-5", "2"] { place_a_leg_on(tab, id) }
  visit_seabed(tab, "shallows-3")
  tab.visit("/")
  expect listed(tab) == [one_leg_on("The Reef", 5), one_leg_on("The Trench", 7)]

  tab.click("Seabeds")
  choose_entry(tab, 7)
  expect tab.address() == "/?seabed=trench-7" and tab.name_of(foot("A4")) == "Amber's foot at A4"
  expect listed(tab) == [one_leg_on("The Reef", 5), one_leg_on("The Trench", 7)]

  give(tab, "violet", "H6")
  expect listed(tab) == ["The Trench, Wild seabed 7, 2 legs placed", one_leg_on("The Reef", 5)]
  tab.reload()
  expect listed(tab) == ["The Trench, Wild seabed 7, 2 legs placed", one_leg_on("The Reef", 5)]
}

fn shallows(seeds: [Int]) -> List<Text> { seeds.map(seed => one_leg_on("The Shallows", seed)) }

test "six are listed, and a seventh comes in when one is cleared or solved" {
  set_time_limit(120s)
  tab = open_tab("/")
  for seed in 1..=7 { place_a_leg_on(tab, "shallows-{seed}") }
  expect listed(tab) == shallows([7, 6, 5, 4, 3, 2])
  tab.click("Start over")
  expect listed(tab) == shallows([6, 5, 4, 3, 2, 1])
  tab.click("Undo")
  expect listed(tab) == shallows([7, 6, 5, 4, 3, 2])

  take_hints(tab, 16 + 4)
  expect tab.is_visible("Next seabed")
  tab.click("Start over")
  take_hints(tab, 1)
  expect leg_count(tab) == 1 and listed(tab) == shallows([6, 5, 4, 3, 2, 1])
}

test "a change of rank moves a game up the list, but a hint or a choice doesn't" {
  tab = open_tab("/")
  for seed in [1, 2] { place_a_leg_on(tab, "shallows-{seed}") }
  visit_seabed(tab, "shallows-1")
  press_all(tab, "h s")
  expect listed(tab) == shallows([2, 1])
  tab.click("Make Sky taller")
  expect listed(tab) == shallows([1, 2])
}

test "a day's tide can be found again the next day" {
  set_time_limit(120s)
  tab = open_tab("/")
  choose_tile(tab, "Today's Tide")
  wait_for_crabs(tab)
  take_hints(tab, 1)
  seed = tab.address().strip_prefix("/?seabed=reef-")?.to_int() else panic("a tide is on the Reef")
  wait(24h)
  expect listed(open_tab("/")) == [one_leg_on("The Reef", seed)]
}

test "games in two tabs share one order, which an open dialog follows" {
  (one, other) = (open_tab("/"), open_tab("/"))
  place_a_leg_on(one, "shallows-1")
  one.click("Seabeds")
  place_a_leg_on(other, "shallows-2")
  expect entries(one) == shallows([2, 1])
  one.click("Close")
  one.click("Make Sky taller")
  expect listed(other) == shallows([1, 2])
}

// The page wrote this before it kept the games' order. Seabed 1 is solved, and reef-5 has one leg.
const old_save = `{"seabeds":{"1":{"legs":[`
  + `{"crab":"coral","foot":{"x":3,"y":0}},{"crab":"coral","foot":{"x":0,"y":2}},`
  + `{"crab":"coral","foot":{"x":6,"y":2}},{"crab":"coral","foot":{"x":3,"y":6}},`
  + `{"crab":"sky","foot":{"x":2,"y":0}},{"crab":"sky","foot":{"x":6,"y":0}},`
  + `{"crab":"sky","foot":{"x":5,"y":4}},{"crab":"sky","foot":{"x":4,"y":6}}],`
  + `"ranking":["sky","coral"],"was_solved":true},`
  + `"reef-5":{"legs":[{"crab":"kelp","foot":{"x":4,"y":0}}],`
  + `"ranking":["coral","sky","kelp","amber","violet"],"was_solved":false}}}`

test "an older save keeps its ticks and games, which are listed after newer ones" {
  set_time_limit(120s)
  tab = open_tab("/")
  tab.store(:local, "progress", old_save)
  tab.reload()
  expect listed(tab) == [one_leg_on("The Reef", 5)]
  place_a_leg_on(tab, "shallows-3")
  expect listed(tab) == [one_leg_on("The Shallows", 3), one_leg_on("The Reef", 5)]

  tab.click("Seabeds")
  expect tab.texts(css(".tile:has(.solved) span")) == ["1. After You"]
  choose_entry(tab, 5)
  expect tab.name_of(foot("E1")) == "Kelp's foot at E1" and feet_tally(tab) == "1 of 22"
  visit_seabed(tab, "1")
  expect tab.is_visible("Every leg is accounted for.")
}

// The seeds are as long as any can be.
test "with thousands of games saved, a phone can reach the last of the six entries" {
  set_time_limit(120s)
  game = `{"legs":[{"crab":"sky","foot":{"x":0,"y":0}}],"ranking":[],"was_solved":false,"recency":`
  games = List.filled_by(3000, i => "\"shallows-{4_000_000_000 + i}\":{game}{i}" + `}`)
  tab = open_tab("/")
  tab.resize(390, 660)
  tab.store(:local, "progress", `{"seabeds":{` + games.join(",") + `}}`)
  tab.click("Seabeds")
  expect entries(tab) == shallows(List.filled_by(6, i => 4_000_002_999 - i))
  expect not tab.overflows_horizontally(css("dialog"))

  tab.scroll_by(css("dialog"), 0.0, 2000.0)
  last = tab.bounding_box(css(".unfinished .tile:last-child"))
  expect last.x >= 0.0 and last.x + last.width <= 390.0
  expect last.y >= 0.0 and last.y + last.height <= 660.0
  choose_entry(tab, 4_000_002_994)
  expect tab.address() == "/?seabed=shallows-4000002994"
}

test "a homemade seabed's link needs nothing saved, and plays like any other" {
  tab = open_tab("/?seabed=made-{pair_code}")
  expect tab.texts(css("hgroup .caption, h2")) == ["2 crabs", "Homemade"]
  expect feet_tally(tab) == "0 of 8"
  take_hints(tab, 1)
  tab.reload()
  expect feet_tally(tab) == "1 of 8"

  // The tour's first seabed looks the same, but has a game of its own.
  expect feet_tally(open_tab("/?seabed=1")) == "0 of 8"
}

test "a link that's cut short or unfair is a broken link" {
  tab = open_tab("/?seabed=made-{each(pair_code[..pair_code.size - 1], swappable_code, "")}")
  expect tab.is_visible("That link doesn't lead to a seabed, so here's another.")
  expect tab.address() == "/?seabed=1" and tab.texts(css("h2")) == ["After You"]
}

test "a link whose title is cut short or mangled is a broken link" {
  tab = open_tab("/?seabed=made-{each("AABFAABi", "AABFAAB.{pair_code}")}")
  expect tab.is_visible("That link doesn't lead to a seabed, so here's another.")
  expect tab.address() == "/?seabed=1" and tab.texts(css("h2")) == ["After You"]
}

test "a homemade seabed is one of the same six, until it's solved" {
  set_time_limit(120s)
  tab = open_tab("/")
  for seed in 1..=6 { place_a_leg_on(tab, "shallows-{seed}") }
  place_a_leg_on(tab, "made-{pair_code}")
  expect listed(tab) == ["Homemade, 2 crabs, 1 leg placed"] + shallows([6, 5, 4, 3, 2])
  take_hints(tab, 8)
  expect tab.count(css(".walker")) == 2 and listed(tab) == shallows([6, 5, 4, 3, 2, 1])
  tab.click("Next seabed")
  expect tab.address().starts_with("/?seabed=reef-")
}

test "homemade seabeds are listed by their titles, and open with them" {
  set_time_limit(120s)
  tab = open_tab("/?workshop")
  draw_pair(tab)
  set_title(tab, "Low Tide")
  tab.click("Play")
  give(tab, "coral", "D1")
  go_to_workshop(tab)
  tab.click("Start over")
  draw(tab, "Pearl", "B2 E5")
  draw(tab, "Kelp", "F2 C5")
  draw(tab, "Ring", "D4")
  set_title(tab, "High Tide")
  tab.click("Play")
  give(tab, "pearl", "E5")
  tab.reload()
  expect listed(tab) == ["High Tide", "Low Tide"].map(it => "{it}, Homemade, 2 crabs, 1 leg placed")

  tab.click("Seabeds")
  tab.click(css(".unfinished strong", text: "Low Tide"))
  expect heading(tab) == ["Homemade, 2 crabs", "Low Tide"]
  expect tab.name_of(foot("D1")) == "Coral's foot at D1"
}

test "a seabed has one game under any title, and opening it renames its entry without moving it" {
  set_time_limit(120s)
  tab = open_tab("/")
  visit_seabed(tab, pair_link_id("Unplayed"))
  expect saved_games(tab) is none
  for id in [pair_link_id("Low Tide"), "shallows-1"] { place_a_leg_on(tab, id) }

  visit_seabed(tab, pair_link_id("High Tide"))
  expect heading(tab) == ["Homemade, 2 crabs", "High Tide"] and feet_tally(tab) == "1 of 8"
  expect listed(tab) == shallows([1]) + ["High Tide, Homemade, 2 crabs, 1 leg placed"]

  visit_seabed(tab, pair_link_id(none))
  expect heading(tab) == ["2 crabs", "Homemade"] and feet_tally(tab) == "1 of 8"
  expect listed(tab) == shallows([1]) + ["Homemade, 2 crabs, 1 leg placed"]
}

test "two tabs share a game under two titles, and each goes on showing its own" {
  set_time_limit(120s)
  low = open_tab("/?seabed={pair_link_id("Low Tide")}")
  take_hints(low, 1)
  high = open_tab("/?seabed={pair_link_id("High Tide")}")
  expect low.is_enabled("Undo") and listed(low) == ["High Tide, Homemade, 2 crabs, 1 leg placed"]
  take_hints(low, 1)
  expect listed(high) == ["Low Tide, Homemade, 2 crabs, 2 legs placed"]
  expect heading(low)[1] == "Low Tide" and heading(high)[1] == "High Tide"
}

// The page wrote these before there were titles. They're the pair, and its game with one leg.
const untitled_draft = `{"size":7,"stands":[`
  + `{"crab":"sky","at":{"x":2,"y":4}},{"crab":"coral","at":{"x":3,"y":2}}],"legs":[`
  + `{"crab":"coral","hip":{"x":3,"y":2},"foot":{"x":3,"y":0}},`
  + `{"crab":"coral","hip":{"x":3,"y":2},"foot":{"x":0,"y":2}},`
  + `{"crab":"coral","hip":{"x":3,"y":2},"foot":{"x":6,"y":2}},`
  + `{"crab":"coral","hip":{"x":3,"y":2},"foot":{"x":3,"y":6}},`
  + `{"crab":"sky","hip":{"x":2,"y":4},"foot":{"x":4,"y":6}},`
  + `{"crab":"sky","hip":{"x":2,"y":4},"foot":{"x":5,"y":4}},`
  + `{"crab":"sky","hip":{"x":2,"y":4},"foot":{"x":2,"y":0}},`
  + `{"crab":"sky","hip":{"x":2,"y":4},"foot":{"x":6,"y":0}}],"rings":[{"x":3,"y":5}]}`

const untitled_game =
  `{"seabeds":{"made-00110010000000100C001000000000S0010000s0000001100-2334-2344":`
    + `{"legs":[{"crab":"coral","foot":{"x":3,"y":0}}],`
    + `"ranking":["coral","sky"],"was_solved":false,"recency":1}}}`

test "a draft and a homemade game from before there were titles work as they did" {
  set_time_limit(120s)
  tab = open_tab("/?workshop")
  tab.store(:local, "draft", untitled_draft)
  tab.store(:local, "progress", untitled_game)
  tab.reload()
  expect leg_count(tab) == 8 and tab.value("Title") == ""
  expect tab.value("The link").ends_with("?seabed=made-{pair_code}")
  expect listed(tab) == ["Homemade, 2 crabs, 1 leg placed"]

  tab.click("Seabeds")
  tab.click(css(".unfinished strong", text: "Homemade"))
  expect heading(tab) == ["2 crabs", "Homemade"] and tab.name_of(foot("D1")) == "Coral's foot at D1"
  expect saved_games(tab) == untitled_game
}

// All of the title's text is inside the box, and that's inside a phone's screen.
fn expect_whole(tab: BrowserTab, box: Str, title: Str) {
  (outer, inner) = (tab.bounding_box(css(box)), tab.bounding_box(css("{box} bdi")))
  expect tab.texts(css("{box} bdi")) == [title] and not tab.overflows_horizontally(css(box))
  expect 0.0 <= outer.x <= inner.x and inner.x + inner.width <= outer.x + outer.width <= 390.0
  expect outer.y <= inner.y and inner.y + inner.height <= outer.y + outer.height
  expect not tab.overflows_horizontally(css("html"))
}

test "on a phone, twenty Ws can be read beside the seabed and in Unfinished" {
  set_time_limit(120s)
  title = "W".repeat(20)
  tab = open_phone("/?workshop", height: 800)
  tab.store(:local, "draft", untitled_draft)
  tab.type("Title", title)
  expect not tab.overflows_horizontally(css("html"))
  tab.tap("Play")
  give(tab, "coral", "D1")
  expect_whole(tab, "hgroup", title)
  tab.tap("Seabeds")
  expect_whole(tab, ".unfinished .tile", title)
  expect not tab.overflows_horizontally(css("dialog"))
}

test "a title's inner spaces are all shown" {
  set_time_limit(120s)
  widths = ["a b", "a    b"].map(title => {
    open_tab("/?seabed={pair_link_id(title)}").bounding_box(css("h2 bdi")).width
  })

  expect widths[1] > widths[0] + 10.0
}
