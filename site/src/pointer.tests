import json
import test_tabs { BrowserTab, css, wait }
import ./rules/cliff { Cliff, Place }
import ./visitor { canvas, caption_at, counts, drag, open_page, pixel_of, point_to }

with test_tabs

const ledge_hint = "Drag along the rock to cut a ledge: short for kittiwakes, long for guillemots."

// The middle of the scene is at column 13.5 and row 8.3, so at twice the size, the hollow at
// column 14 and row 7 is drawn where column 14.5 and row 5.7 were.
test "the pointer finds the right tile when zoomed in" {
  tab = open_page()
  expect caption_at(tab, 14, 6) == ledge_hint
  tab.click("Zoom in")
  expect caption_at(tab, 14, 6).starts_with("A sheltered hollow")
  tab.click("Zoom out")
  expect caption_at(tab, 14, 7).starts_with("A sheltered hollow")
}

test "a pinch zooms, and builds nothing" {
  tab = open_page()
  (x, y) = pixel_of(tab, 8.0, 7.0)
  expect tab.is_disabled("Zoom out")
  tab.finger_down(canvas, x, y)
  tab.finger_down(canvas, x + 60.0, y, finger: 2)
  tab.finger_move(canvas, x - 40.0, y)
  tab.finger_move(canvas, x + 120.0, y, finger: 2)
  tab.finger_up(finger: 2)
  tab.finger_move(canvas, x - 80.0, y)
  tab.finger_up()
  expect tab.is_enabled("Zoom out") and tab.is_disabled("Undo")
}

test "a drag with the binoculars looks around, and picks no bird" {
  tab = open_page()
  tab.click("Watch")
  tab.click("Zoom in")
  point_to(tab, 14, 6)
  tab.pointer_down()
  point_to(tab, 20, 6)
  tab.pointer_up()
  expect tab.count(css(".pair")) == 0
    and caption_at(tab, 20, 6).contains("guillemots, at this site")
}

test "the page fits a phone" {
  tab = open_page()
  tab.resize(360, 740)
  wait(500ms)
  expect not tab.overflows_horizontally(css("html"))
  expect tab.bounding_box("Next spring").y < 700.0
}

test "a long caption doesn't move the cliff" {
  tab = open_page()
  tab.resize(970, 700)
  drag(tab, "Ledge", (14, 11), (14, 11))
  expect caption_at(tab, 14, 11).contains("no way in")
  with_long = tab.bounding_box(canvas)
  expect caption_at(tab, 6, 9).starts_with("A long shelf") and tab.bounding_box(canvas) == with_long
}

fn saved_cliff(tab: BrowserTab) -> Cliff {
  json.decode<Cliff>(tab.stored(:local, "cliff") else panic("nothing was saved"))
}

test "a drag that runs past the canvas's edge leaves the small stack's turf, which is out of view" {
  tab = open_page()
  tab.click("Zoom in")
  tab.click("Chisel")
  box = tab.bounding_box(canvas)
  tab.point_at(canvas, box.width - 60.0, box.height / 2.0)
  tab.pointer_down()
  tab.point_at(canvas, box.width + 300.0, box.height / 2.0)
  tab.pointer_up()
  expect counts(tab) == ["36", "17", "19"]
  expect [23, 24].all(column => saved_cliff(tab).at(Place { column, row: 8 }) == :turf)
}
