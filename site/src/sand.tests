import test_tabs { css, open_tab }

with test_tabs

// A line of this font is 1.1 to 1.2 times as high as its size, and is rounded to whole pixels.
test "on a phone, the names of the rows and columns are at least 10 pixels, and are all in view" {
  set_time_limit(120s)
  (address, last_column, last_row) = each(("/?seabed=12", "L", "12"), ("/?workshop", "I", "9"))
  tab = open_tab(address)
  tab.resize(390, 800)
  pool = tab.bounding_box(css(".pool"))
  for name in ["A", last_column, "1", last_row] {
    box = tab.bounding_box(css(".name", text: name))
    expect box.height >= 11.5 and box.x >= pool.x and box.y >= pool.y
  }
}
