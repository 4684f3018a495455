import test_tabs { BrowserTab, css, open_tab }
import ./page_steps { give }

with test_tabs

// The stroke with which a leg's line is cut out of a crab's shell.
fn cut(tab: BrowserTab, crab: Str, line: Str) -> Text? {
  expect tab.count(css("#body-{crab} [mask='url(#way-{crab})'] > .shell")) == 1
  tab.attribute(css("#way-{crab} path[d='{line}']"), "stroke")
}

test "Kelp's leg to A10 passes over Rose while Kelp is taller, and otherwise shows through" {
  set_time_limit(120s)
  tab = open_tab("/?seabed=12")
  give(tab, "kelp", "A10")
  expect cut(tab, "rose", "M240 300L0 540") == "black"
  expect tab.count(css("#body-kelp [mask], #body-pearl [mask]")) == 0
  for _ in 0..3 { tab.click("Make Rose taller") }
  expect cut(tab, "rose", "M240 300L0 540") == "#555"
}
