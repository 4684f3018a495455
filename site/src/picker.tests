import test_tabs { css, open_tab, wait }
import ./page_steps { choose_tile, give, leg_count }

with test_tabs

test "choosing a seabed opens it, and Back returns to the last" {
  tab = open_tab("/")
  give(tab, "coral", "D1")
  choose_tile(tab, "4. Over and Under")
  expect tab.address() == "/?seabed=4"
  expect tab.texts(css("h2")) == ["Over and Under"]
  expect tab.count(css(".foot")) == 12 and leg_count(tab) == 0
  tab.back()
  expect tab.texts(css("h2")) == ["After You"]
}

test "today's tide changes overnight" {
  tab = open_tab("/")
  var addresses = List<Text>()
  for pause in [0s, 1s, 24h] {
    wait(pause)
    choose_tile(tab, "Today's Tide")
    addresses.push(tab.address())
  }

  expect addresses[0] == addresses[1] and addresses[1] != addresses[2]
}

test "a wild seabed that's left while it loads doesn't turn up later" {
  tab = open_tab("/?seabed=shallows-1")
  expect tab.is_visible("The crabs are piling in…")
  choose_tile(tab, "1. After You")
  wait(1s)  // The wild one would have loaded by now.
  expect tab.count(css(".body")) == 2
}

test "choosing the seabed that's already open keeps its Undo history" {
  tab = open_tab("/")
  give(tab, "coral", "D1 G3")
  tab.click("Start over")
  choose_tile(tab, "1. After You")
  tab.click("Undo")
  expect leg_count(tab) == 2
}
