import test_tabs { BrowserTab, css, open_tab }
import ./helpers { sketch_of }
import ./workshop_steps { store_draft }

with test_tabs

// A line of this font is 1.1 to 1.2 times as high as its size, and is rounded to whole pixels.
test "on a phone, the names of the rows and columns are at least 10 pixels, and are all in view" {
  set_time_limit(120s)
  (address, last_column, last_row) = each(("/?seabed=12", "L", "12"), ("/?workshop", "I", "9"))
  tab = open_tab(address)
  tab.resize(390, 800)
  pool = tab.bounding_box(css(".pool"))
  for name in ["A", last_column, "1", last_row] {
    box = tab.bounding_box(css(".name", text: name))
    expect box.height >= 11.5 and box.x >= pool.x and box.y >= pool.y
  }
}

test "no body in column A or row 1, nor its halo, covers a name, in the workshop or in play" {
  set_time_limit(120s)
  (size, crabs, ring) =
    each((9, "coral A1 E5, kelp A7 F2", "D4"), (12, "coral L1 E8, kelp A11 F6 A8, sky G1 G8", "G6"))

  tab = open_tab("/?workshop")
  tab.set_reduced_motion(true)
  store_draft(tab, sketch_of(size, crabs, rings: ring))
  tab.press(each("c", "k"))
  expect_clear_names(tab, size)
  if size == 9 {
    tab.click("Play")
    expect_clear_names(tab, size)
  }
}

fn expect_clear_names(tab: BrowserTab, size: Int) {
  for width in [1280, 390] {
    tab.resize(width, 800)
    names = tab.bounding_boxes(css(".name"))
    parts = tab.bounding_boxes(css(".body .halo, .body .shell"))
    expect names.size == 2 * size and parts.size >= 3
    for name in names { expect not parts.any(it => it.overlaps(name)) }
  }
}
