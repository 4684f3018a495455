import test_tabs { css, open_tab }
import ./page_steps { body, foot, leg_count }

with test_tabs

test "the first seabed shows its bodies, feet and ring where the chart has them" {
  tab = open_tab("/")
  expect tab.texts(css("#body-coral .reach")) == ["2", "3", "3", "4"]
  expect tab.texts(css("#body-sky .reach")) == ["2", "3", "4", "4"]
  expect tab.attribute(css("#body-coral"), "transform") == "translate(180 120)"
  expect tab.count(css(".foot")) == 8
  expect tab.attribute(css("#foot-F5"), "transform") == "translate(300 240)"
  expect tab.attribute(css(".ring.crab-sky"), "transform") == "translate(180 300)"
}

test "the shortcuts do what the help says" {
  tab = open_tab("/")
  tab.click(foot("C1"))
  tab.press("s")
  expect tab.name_of(foot("C1")) == "Sky's foot at C1"
  tab.press("ctrl+z")
  expect leg_count(tab) == 0
  tab.press("ctrl+shift+z")
  tab.press("h")
  tab.press("h")
  expect leg_count(tab) == 2
}

test "the help says when a foot is taken, refused or lifted" {
  tab = open_tab("/")
  tab.click("How to play")
  help = tab.texts(css("dialog p")).join(" ")
  expect help.contains("A chosen crab takes another's foot if it can. If it can't, you're told why")
  expect help.contains("choose its foot while its own crab is chosen, or while no crab is.")
}

test "the help explains the workshop, and lists the keys of the screen that's open" {
  is_workshop = each(false, true)
  tab = open_tab(if is_workshop { "/?workshop" } else { "/" })
  tab.click("How to play")
  expect tab.is_visible("Making a seabed") and tab.has_text(css("dialog"), "in the Title box")
  expect tab.has_text(css("dialog .shortcuts"), "Choose Ring") == is_workshop
  expect tab.has_text(css("dialog .shortcuts"), "Hint") == not is_workshop
}

test "keys don't reach the game while the help is open" {
  tab = open_tab("/")
  tab.click("How to play")
  expect tab.is_visible("Choose Coral")
  tab.press("c")
  tab.click("Close")
  expect tab.attribute(body("coral"), "aria-pressed") == "false"
}

const index_html: [u8] = embed "../index.html"

// The site may be served from any folder, and the build leaves these addresses as they are.
test "index.html has no address that begins at the top of the site" {
  expect index_html.contains("icon.svg") and not index_html.contains(`="/`)
}

test "random play never breaks the page" {
  set_time_limit(5m)
  open_tab("/?seabed=4").run_random_steps(150)
}
