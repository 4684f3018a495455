import test_tabs { BoundingBox, css, open_tab }
import ./helpers { sketch_of }
import ./workshop_steps { store_draft }

with test_tabs

fn middle(box: BoundingBox) -> (F64, F64) { (box.x + box.width / 2.0, box.y + box.height / 2.0) }

test "a one-legged crab's number is in the middle of its shell, in the workshop and in play" {
  set_time_limit(120s)
  tab = open_tab("/?workshop")
  store_draft(tab, sketch_of(9, "coral A1 E5, kelp A7 F2", rings: "D4"))
  if each(false, true) { tab.click("Play") }
  for crab in ["coral", "kelp"] {
    number = middle(tab.bounding_box(css("#body-{crab} .reach")))
    plate = middle(tab.bounding_box(css("#body-{crab} .plate")))
    expect (number.0 - plate.0).abs() < 2.0 and (number.1 - plate.1).abs() < 2.0
  }
}
