import test_tabs { css, open_tab }

with test_tabs

test "the first seabed shows its bodies, feet and ring where the chart has them" {
  tab = open_tab("/")
  expect tab.texts(css("#body-coral .reach")) == ["2", "3", "3", "4"]
  expect tab.texts(css("#body-sky .reach")) == ["2", "3", "4", "4"]
  expect tab.attribute(css("#body-coral"), "transform") == "translate(180 120)"
  expect tab.count(css(".foot")) == 8
  expect tab.attribute(css("#foot-F5"), "transform") == "translate(300 240)"
  expect tab.attribute(css(".mark.crab-sky"), "transform") == "translate(180 300)"
}
