// The list of unfinished games in the Seabeds dialog.
import test_tabs { css, open_tab, wait }
import ./helpers { pair_code }
import ./page_steps {
  choose_tile, foot, give, leg_count, press_all, take_hints, visit_seabed, wait_for_crabs,
}
import ./picker_steps { choose_entry, entries, listed, one_leg_on, place_a_leg_on, shallows }

with test_tabs

test "begun wild seabeds are listed by their latest change, and lead back to their games" {
  set_time_limit(120s)
  tab = open_tab("/")
  expect listed(tab) == []
  visit_seabed(tab, "trench-7")
  give(tab, "amber", "A4")
  for id in ["reef-5", "2"] { place_a_leg_on(tab, id) }
  visit_seabed(tab, "shallows-3")
  tab.visit("/")
  expect listed(tab) == [one_leg_on("The Reef", 5), one_leg_on("The Trench", 7)]

  tab.click("Seabeds")
  choose_entry(tab, 7)
  expect tab.address() == "/?seabed=trench-7" and tab.name_of(foot("A4")) == "Amber's foot at A4"
  expect listed(tab) == [one_leg_on("The Reef", 5), one_leg_on("The Trench", 7)]

  give(tab, "violet", "H6")
  expect listed(tab) == ["The Trench, Wild seabed 7, 2 legs placed", one_leg_on("The Reef", 5)]
  tab.reload()
  expect listed(tab) == ["The Trench, Wild seabed 7, 2 legs placed", one_leg_on("The Reef", 5)]
}

test "six are listed, and a seventh comes in when one is cleared or solved" {
  set_time_limit(120s)
  tab = open_tab("/")
  for seed in 1..=7 { place_a_leg_on(tab, "shallows-{seed}") }
  expect listed(tab) == shallows([7, 6, 5, 4, 3, 2])
  tab.click("Start over")
  expect listed(tab) == shallows([6, 5, 4, 3, 2, 1])
  tab.click("Undo")
  expect listed(tab) == shallows([7, 6, 5, 4, 3, 2])

  take_hints(tab, 16 + 4)
  expect tab.is_visible("Next seabed")
  tab.click("Start over")
  take_hints(tab, 1)
  expect leg_count(tab) == 1 and listed(tab) == shallows([6, 5, 4, 3, 2, 1])
}

test "a homemade seabed is one of the same six, until it's solved" {
  set_time_limit(120s)
  tab = open_tab("/")
  for seed in 1..=6 { place_a_leg_on(tab, "shallows-{seed}") }
  place_a_leg_on(tab, "made-{pair_code}")
  expect listed(tab) == ["Homemade, 2 crabs, 1 leg placed"] + shallows([6, 5, 4, 3, 2])
  take_hints(tab, 8)
  expect tab.count(css(".walker")) == 2 and listed(tab) == shallows([6, 5, 4, 3, 2, 1])
  tab.click("Next seabed")
  expect tab.address().starts_with("/?seabed=reef-")
}

test "a change of rank moves a game up the list, but a hint or a choice doesn't" {
  tab = open_tab("/")
  for seed in [1, 2] { place_a_leg_on(tab, "shallows-{seed}") }
  visit_seabed(tab, "shallows-1")
  press_all(tab, "h s")
  expect listed(tab) == shallows([2, 1])
  tab.click("Make Sky taller")
  expect listed(tab) == shallows([1, 2])
}

test "a day's tide can be found again the next day" {
  set_time_limit(120s)
  tab = open_tab("/")
  choose_tile(tab, "Today's Tide")
  wait_for_crabs(tab)
  take_hints(tab, 1)
  seed = tab.address().strip_prefix("/?seabed=reef-")?.to_int() else panic("a tide is on the Reef")
  wait(24h)
  expect listed(open_tab("/")) == [one_leg_on("The Reef", seed)]
}

test "games in two tabs share one order, which an open dialog follows" {
  (one, other) = (open_tab("/"), open_tab("/"))
  place_a_leg_on(one, "shallows-1")
  one.click("Seabeds")
  place_a_leg_on(other, "shallows-2")
  expect entries(one) == shallows([2, 1])
  one.click("Close")
  one.click("Make Sky taller")
  expect listed(other) == shallows([1, 2])
}

// The seeds are as long as any can be.
test "with thousands of games saved, a phone can reach the last of the six entries" {
  set_time_limit(120s)
  game = `{"legs":[{"crab":"sky","foot":{"x":0,"y":0}}],"ranking":[],"was_solved":false,"recency":`
  games = List.filled_by(3000, i => "\"shallows-{4_000_000_000 + i}\":{game}{i}" + `}`)
  tab = open_tab("/")
  tab.resize(390, 660)
  tab.store(:local, "progress", `{"seabeds":{` + games.join(",") + `}}`)
  tab.click("Seabeds")
  expect entries(tab) == shallows(List.filled_by(6, i => 4_000_002_999 - i))
  expect not tab.overflows_horizontally(css("dialog"))

  tab.scroll_by(css("dialog"), 0.0, 2000.0)
  last = tab.bounding_box(css(".unfinished .tile:last-child"))
  expect last.x >= 0.0 and last.x + last.width <= 390.0
  expect last.y >= 0.0 and last.y + last.height <= 660.0
  choose_entry(tab, 4_000_002_994)
  expect tab.address() == "/?seabed=shallows-4000002994"
}
