import test_tabs { css, open_tab, wait }
import ./page_steps { give, leg_count, place_first_seabed }

with test_tabs

test "choosing a seabed opens it, and Back returns to the last" {
  tab = open_tab("/")
  give(tab, "coral", "D1")
  tab.click("Seabeds")
  tab.click("4. Over and Under")
  expect tab.address() == "/?seabed=4"
  expect tab.texts(css("h2")) == ["Over and Under"]
  expect tab.count(css(".foot")) == 12 and leg_count(tab) == 0
  tab.back()
  expect tab.texts(css("h2")) == ["After You"]
}

test "a wild seabed's address gives a friend the same crabs" {
  tab = open_tab("/")
  tab.click("Seabeds")
  tab.click(css(".tile strong", text: "The Shallows"))
  friend = open_tab(tab.address(), browser: "friend")
  wait(1s)
  expect tab.count(css(".body")) == 4
  expect friend.texts(css(".reach")) == tab.texts(css(".reach"))
}

test "today's tide changes overnight" {
  tab = open_tab("/")
  var addresses = List<Text>()
  for pause in [0s, 1s, 24h] {
    wait(pause)
    tab.click("Seabeds")
    tab.click(css(".tile strong", text: "Today's Tide"))
    addresses.push(tab.address())
  }

  expect addresses[0] == addresses[1] and addresses[1] != addresses[2]
}

test "a wild seabed that's left while it loads doesn't turn up later" {
  tab = open_tab("/?seabed=shallows-1")
  expect tab.is_visible("The crabs are piling in…")
  tab.click("Seabeds")
  tab.click("1. After You")
  wait(1s)
  expect tab.count(css(".body")) == 2
}

test "a broken link says so, and opens a seabed anyway" {
  tab = open_tab("/?seabed=99")
  expect tab.is_visible("That link doesn't lead to a seabed, so here's another.")
  expect tab.texts(css("h2")) == ["After You"]
}

test "Back returns to the seabed that a visit began on, even once it's solved" {
  tab = open_tab(each("/", "/?seabed=99"))
  place_first_seabed(tab)
  tab.click("Make Sky taller")
  tab.click("Next seabed")
  tab.back()
  expect tab.texts(css("h2")) == ["After You"] and leg_count(tab) == 8
}

test "a reload stays on the seabed that a visit began on, even once it's solved" {
  tab = open_tab("/")
  place_first_seabed(tab)
  tab.click("Make Sky taller")
  tab.click("Start over")
  give(tab, "coral", "D1")
  tab.reload()
  expect tab.texts(css("h2")) == ["After You"] and leg_count(tab) == 1
}

test "choosing the seabed that's already open keeps its Undo history" {
  tab = open_tab("/")
  give(tab, "coral", "D1 G3")
  tab.click("Start over")
  tab.click("Seabeds")
  tab.click("1. After You")
  tab.click("Undo")
  expect leg_count(tab) == 2
}
