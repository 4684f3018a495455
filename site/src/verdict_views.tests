import test_tabs { css, open_tab }
import ./helpers { pair_code }
import ./page_steps {
  feet_tally, finish_by_hints, foot, give, leg_count, open_seabed, ranking, take_hints,
}
import ./workshop_steps {
  cell, draw, draw_pair, link_of, list_of, send_to_friend, shrink_to_seven, unsettled_feet,
  verdict_of,
}

with test_tabs

const too_bare = "It needs two crabs, and a leg on every crab."
const plainly_fair = "It's fair. No hint needs heights."

test "the pair has no link until its ring settles the ranking" {
  set_time_limit(120s)
  tab = open_tab("/?workshop")
  expect verdict_of(tab) == too_bare and link_of(tab) is none
  draw_pair(tab, ring: "")
  expect verdict_of(tab) == "The rings leave the ranking open. Sky and Coral could go either way."
  expect link_of(tab) is none
  draw(tab, "Ring", "D6")
  expect verdict_of(tab) == plainly_fair and link_of(tab) == "/?seabed=made-{pair_code}"
}

test "the link follows what a player sees, and not how it was drawn" {
  set_time_limit(120s)
  tab = open_tab("/?workshop")
  draw_pair(tab)
  first = link_of(tab)
  tab.click("Make Coral taller")
  expect tab.name_of(cell("D6")) == "Coral's ring at D6" and verdict_of(tab) == plainly_fair
  expect link_of(tab) is some(other) and other != first
  tab.click("Undo")
  expect link_of(tab) == first

  draw(tab, "Sky", "E7")
  expect tab.count(css(".ring")) == 0 and list_of(tab, "sky") == "3 4 4" and link_of(tab) is none
  tab.click("Undo")
  expect tab.count(css(".ring")) == 1 and leg_count(tab) == 8

  tab.click("Start over")
  expect tab.is_visible("9 wide") and tab.is_disabled("Start over")
  shrink_to_seven(tab)
  draw(tab, "Sky", "C5 G1 C1 F5 E7")
  draw(tab, "Coral", "D3 D7 G3 A3 D1")
  draw(tab, "Ring", "D6")
  expect link_of(tab) == first
}

test "feet that could be swapped are marked, once every crab has a leg" {
  set_time_limit(120s)
  tab = open_tab("/?workshop")
  shrink_to_seven(tab)
  draw(tab, "Coral", "B2 D2")
  draw(tab, "Sky", "D4")
  expect verdict_of(tab) == too_bare and unsettled_feet(tab) == ""
  draw(tab, "Sky", "B4")
  expect verdict_of(tab) == "Hints couldn't settle the marked feet: D2, B4."
  expect unsettled_feet(tab) == "D2 B4" and link_of(tab) is none
  expect tab.name_of(cell("B4")) == "Sky's foot at B4, unsettled"
}

test "a ring passes to the next tallest, and a friend's hints find the answer that was drawn" {
  set_time_limit(120s)
  tab = open_tab("/?workshop")
  shrink_to_seven(tab)
  draw(tab, "Pearl", "B2 E5")
  draw(tab, "Kelp", "F2 C5")
  draw(tab, "Ring", "D4")
  expect tab.name_of(cell("D4")) == "Pearl's ring at D4" and verdict_of(tab) == plainly_fair
  draw(tab, "Rose", "D1 D6")
  expect verdict_of(tab) == "The rings leave the ranking open. Kelp and Rose could go either way."
  tab.click(cell("B2"))
  tab.click("Remove Pearl")
  expect tab.name_of(cell("D4")) == "Kelp's ring at D4" and verdict_of(tab) == plainly_fair

  friend = send_to_friend(tab)
  expect friend.count(css("#body-kelp, #body-rose")) == 2 and feet_tally(friend) == "0 of 2"
  take_hints(friend, 2)
  expect friend.is_visible("Next seabed") and ranking(friend) == ["Kelp", "Rose"]
}

test "the verdict counts the hints that need heights, and Copy link says that it worked" {
  set_time_limit(120s)
  tab = open_tab("/?seabed=9")
  finish_by_hints(tab)
  tab.click("Change this seabed")
  expect verdict_of(tab) == "It's fair. 2 hints need heights."
  tab.click("Copy link")
  expect tab.has_text(css(".toast"), "The link is copied.")
}

test "a homemade game and the draft that it came from each go their own way" {
  set_time_limit(120s)
  tab = open_seabed("reef-5")
  give(tab, "kelp", "E1")
  tab.visit("/?workshop")
  draw_pair(tab)
  tab.click("Play")
  give(tab, "coral", "D1")
  tab.click("Seabeds")
  expect tab.texts(css(".unfinished .tile > *"))
    == ["Homemade", "2 crabs", "1 leg placed", "The Reef", "Wild seabed 5", "1 leg placed"]

  tab.click("Make a seabed")
  expect leg_count(tab) == 8
  tab.click("Start over")
  tab.click("Seabeds")
  tab.click(css(".unfinished strong", text: "Homemade"))
  expect tab.name_of(foot("D1")) == "Coral's foot at D1" and feet_tally(tab) == "1 of 8"

  give(tab, "coral", "A3 G3 D7")
  give(tab, "sky", "C1 G1 F5 E7")
  tab.click("Make Sky taller")
  expect tab.count(css(".walker")) == 2
  tab.click("Seabeds")
  expect tab.texts(css(".unfinished strong")) == ["The Reef"]
  tab.click("Close")
  tab.click("Next seabed")
  expect tab.address().starts_with("/?seabed=reef-")
}
