// Where an address leads, and what Back and a reload return to.
import test_tabs { becomes_true, css, open_tab }
import ./helpers { pair_code, swappable_code }
import ./page_steps {
  choose_tile, feet_tally, finish_by_hints, give, heading, leg_count, message, open_seabed,
  solve_first_seabed, take_hints, visit_seabed, wait_for_crabs,
}

with test_tabs

test "a wild seabed's address gives a friend the same crabs" {
  tab = open_tab("/")
  choose_tile(tab, "The Shallows")
  friend = open_tab(tab.address(), browser: "friend")
  for it in [tab, friend] { wait_for_crabs(it) }
  expect tab.count(css(".body")) == 4
  expect friend.texts(css(".reach")) == tab.texts(css(".reach"))
}

test "a homemade seabed's link needs nothing saved, and plays like any other" {
  tab = open_tab("/?seabed=made-{pair_code}")
  expect tab.texts(css("hgroup .caption, h2")) == ["2 crabs", "Homemade"]
  expect feet_tally(tab) == "0 of 8"
  take_hints(tab, 1)
  tab.reload()
  expect feet_tally(tab) == "1 of 8"

  // The tour's first seabed looks the same, but has a game of its own.
  expect feet_tally(open_tab("/?seabed=1")) == "0 of 8"
}

test "an address that names a seabed never opens the workshop" {
  expect open_tab("/?seabed=2&workshop").texts(css("h2")) == ["Three's a Crowd"]
}

fn expect_broken(id: Str) {
  tab = open_tab("/?seabed={id}")
  expect tab.is_visible("That link doesn't lead to a seabed, so here's another.")
  expect tab.address() == "/?seabed=1" and tab.texts(css("h2")) == ["After You"]
}

test "a broken link says so, and opens a seabed anyway" { expect_broken("99") }

test "a link that's cut short or unfair is a broken link" {
  expect_broken("made-{each(pair_code[..pair_code.size - 1], swappable_code, "")}")
}

test "a link whose title is cut short or mangled is a broken link" {
  expect_broken("made-{each("AABFAABi", "AABFAAB.{pair_code}")}")
}

test "Back returns to the seabed that a visit began on, even once it's solved" {
  tab = open_tab(each("/", "/?seabed=99"))
  solve_first_seabed(tab)
  tab.click("Next seabed")
  tab.back()
  expect tab.texts(css("h2")) == ["After You"] and leg_count(tab) == 8
}

test "a reload stays on the seabed that a visit began on, even once it's solved" {
  tab = open_tab("/")
  solve_first_seabed(tab)
  tab.click("Start over")
  give(tab, "coral", "D1")
  tab.reload()
  expect tab.texts(css("h2")) == ["After You"] and leg_count(tab) == 1
}

test "a wild seabed leads on at its own depth, and Back returns to it finished, with no walk" {
  set_time_limit(120s)
  tab = open_seabed("shallows-3")
  finish_by_hints(tab)
  tab.click("Next seabed")
  wait_for_crabs(tab)
  expect tab.address().starts_with("/?seabed=shallows-") and tab.address() != "/?seabed=shallows-3"
  expect heading(tab)[1] == "The Shallows"

  tab.back()
  expect becomes_true(10s, () => tab.is_visible("Watch them go"))
  expect tab.address() == "/?seabed=shallows-3" and feet_tally(tab) == "16 of 16"
  expect tab.count(css(".finale")) == 0
}

test "once the whole tour is solved, a visit that names no seabed begins at the first" {
  set_time_limit(5m)
  tab = open_tab("/")
  for number in 1..=12 {
    visit_seabed(tab, "{number}")
    finish_by_hints(tab)
  }

  tab.visit("/")
  expect tab.address() == "/?seabed=1" and message(tab) == "Every leg is accounted for."
  expect tab.count(css(".toast")) == 0
}
