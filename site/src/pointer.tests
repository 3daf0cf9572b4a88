import json
import test_tabs { BoundingBox, BrowserTab, css, wait }
import ./rules/cliff { Cliff, Place, every_place }
import ./visitor {
  canvas, caption, caption_at, counts, drag, open_page, open_skerry, pixel_of, point_to,
}

with test_tabs

const ledge_hint = "Drag along the rock to cut a ledge: short for kittiwakes, long for guillemots."

// The middle of the scene is at column 13.5 and row 8.3, so at twice the size, the hollow at
// column 14 and row 7 is drawn where column 14.5 and row 5.7 were.
test "the pointer finds the right tile when zoomed in" {
  tab = open_page()
  expect caption_at(tab, 14, 6) == ledge_hint
  tab.click("Zoom in")
  expect caption_at(tab, 14, 6).starts_with("A sheltered hollow")
  tab.click("Zoom out")
  expect caption_at(tab, 14, 7).starts_with("A sheltered hollow")
}

test "a pinch zooms, and builds nothing" {
  tab = open_page()
  (x, y) = pixel_of(tab, 8.0, 7.0)
  expect tab.is_disabled("Zoom out")
  tab.finger_down(canvas, x, y)
  tab.finger_down(canvas, x + 60.0, y, finger: 2)
  tab.finger_move(canvas, x - 40.0, y)
  tab.finger_move(canvas, x + 120.0, y, finger: 2)
  tab.finger_up(finger: 2)
  tab.finger_move(canvas, x - 80.0, y)
  tab.finger_up()
  expect tab.is_enabled("Zoom out") and tab.is_disabled("Undo")
}

test "a drag with the binoculars looks around, and picks no bird" {
  tab = open_page()
  tab.click("Watch")
  tab.click("Zoom in")
  point_to(tab, 14, 6)
  tab.pointer_down()
  point_to(tab, 20, 6)
  tab.pointer_up()
  expect tab.count(css(".pair")) == 0
    and caption_at(tab, 20, 6).contains("guillemots, at this site")
}

test "the page fits a phone" {
  tab = open_page()
  tab.resize(360, 740)
  wait(500ms)
  expect not tab.overflows_horizontally(css("html"))
  expect tab.bounding_box("Next spring").y < 700.0
}

test "a long caption doesn't move the cliff" {
  tab = open_page()
  tab.resize(970, 700)
  drag(tab, "Ledge", (14, 11), (14, 11))
  expect caption_at(tab, 14, 11).contains("no way in")
  with_long = tab.bounding_box(canvas)
  expect caption_at(tab, 6, 9).starts_with("A long shelf") and tab.bounding_box(canvas) == with_long
}

test "the longest caption doesn't move the cliff, in a window of any width" {
  set_time_limit(3m)
  tab = open_page()
  drag(tab, "Rock", (11, 4), (11, 4))
  drag(tab, "Rock", (11, 8), (11, 8))
  for width in [360, 390, 641, 961, 1201, 1280] {
    tab.resize(width, 800)
    wait(500ms)
    expect caption_at(tab, 6, 9).starts_with("A long shelf")
    with_short = tab.bounding_boxes(css("canvas, .dock"))
    expect caption_at(tab, 14, 7).starts_with("This sheltered hollow has no way in.")
    expect (width, tab.bounding_boxes(css("canvas, .dock"))) == (width, with_short)
  }
}

fn saved_cliff(tab: BrowserTab) -> Cliff {
  json.decode<Cliff>(tab.stored(:local, "cliff") else panic("nothing was saved"))
}

test "a drag that runs past the canvas's edge leaves the small stack's turf, which is out of view" {
  tab = open_page()
  tab.click("Zoom in")
  tab.click("Chisel")
  box = tab.bounding_box(canvas)
  tab.point_at(canvas, box.width - 60.0, box.height / 2.0)
  tab.pointer_down()
  tab.point_at(canvas, box.width + 300.0, box.height / 2.0)
  tab.pointer_up()
  expect counts(tab) == ["28", "17", "19"]
  tab.click("Show all")
  for column in [23, 24] {
    expect caption_at(tab, column, 9) == "A grassy cap for puffins, with 6 of its 6 units taken."
  }
}

// Nothing can drop or fall on this, so a tool changes just the tiles that it works on.
const solid = Cliff.from_picture("{"#".repeat(28)}\n".repeat(18))

fn changed_places(tab: BrowserTab) -> List<Place> {
  built = saved_cliff(tab)
  every_place().filter(place => built.at(place) != solid.at(place))
}

// The tiles that reach into a box on the canvas, when the scene is magnified about its middle.
fn tiles_in(tab: BrowserTab, zoom: F64, area: BoundingBox) -> List<Place> {
  box = tab.bounding_box(canvas)
  (left, floor) = pixel_of(tab, -0.5, -0.5)
  size = (pixel_of(tab, 0.5, -0.5).0 - left) * zoom
  every_place().filter(place => area.overlaps(BoundingBox {
    x: box.width / 2.0 + (left - box.width / 2.0) * zoom + F64(place.column) * size,
    y: box.height / 2.0 + (floor - box.height / 2.0) * zoom - F64(place.row + 1) * size,
    width: size,
    height: size,
  }))
}

test "wherever a drag goes, it works on exactly the tiles on its way that are in view" {
  set_time_limit(4m)
  (width, height) = each((1280, 800), (1100, 500), (390, 800))
  zoom_presses = each(0, 1, 2)
  tab = open_page(width, height, cliff: solid)
  tab.click("Turf")
  for _ in 0..zoom_presses { tab.click("Zoom in") }

  // The drag goes to each edge of the window, and comes back by another row or column.
  box = tab.bounding_box(canvas)
  (right, top, bottom) = (F64(width - 2), 2.0 - box.y, F64(height - 2) - box.y)
  tour = [
    (101.0, 101.0), (right, 101.0), (right, 221.0), (2.0, 221.0), (2.0, top), (161.0, top),
    (161.0, bottom), (301.0, bottom), (301.0, 151.0),
  ]
  for i, (x, y) in tour {
    tab.point_at(canvas, x, y)
    if i == 0 { tab.pointer_down() }
  }

  tab.pointer_up()

  zoom = F64(2.pow(zoom_presses))
  passed = List
    .filled_by(tour.size - 1, i => box_round(tour[i], tour[i + 1]))
    .flat_map(leg => tiles_in(tab, zoom, leg))
  shown = tiles_in(tab, zoom, box_round((0.5, 0.5), (box.width - 0.5, box.height - 0.5)))
  expect changed_places(tab) == shown.filter(place => place.is_buildable() and passed.has(place))
}

fn box_round(a: (F64, F64), b: (F64, F64)) -> BoundingBox {
  BoundingBox {
    x: min(a.0, b.0),
    y: min(a.1, b.1),
    width: max((a.0 - b.0).abs(), 0.01),
    height: max((a.1 - b.1).abs(), 0.01),
  }
}

test "a ledge goes no further once its row has been scrolled out of the window" {
  tab = open_page(800, 600, cliff: solid)
  point_to(tab, 13, 16)
  tab.pointer_down()
  point_to(tab, 14, 16)
  tab.scroll_by(css(".caption"), 0.0, 180.0)
  wait(1s)
  expect tab.bounding_box(canvas).y < -100.0
  point_to(tab, 20, 0)
  tab.pointer_up()
  expect changed_places(tab) == [13, 14].map(column => Place { column, row: 16 })
}

test "Enter does nothing to a tile that a zoom has put out of view" {
  tab = open_page()
  tab.press("6")
  tab.focus(canvas)
  for key in ["right", "down"] + List.filled(10, "right") { tab.press(key) }

  tab.press_in("Zoom in", "enter")
  tab.press_in(canvas, "enter")
  expect tab.is_disabled("Undo")
  tab.press_in("Show all", "enter")
  tab.press_in(canvas, "enter")
  expect saved_cliff(tab).at(Place { column: 24, row: 8 }) == :air
}

test "the wheel zooms in and out, and builds nothing" {
  tab = open_page()
  tab.scroll_by(canvas, 0.0, -200.0)
  expect tab.is_enabled("Zoom out")
  tab.scroll_by(canvas, 0.0, 2000.0)
  expect tab.is_disabled("Zoom out") and tab.is_disabled("Undo")
}

test "the right button builds nothing, and the left does" {
  tab = open_page()
  tab.click("Chisel")
  tab.right_click(canvas)
  expect tab.is_disabled("Undo")
  wait(1s)
  tab.click(canvas)
  expect tab.is_enabled("Undo")
}

fn caption_after(tab: BrowserTab, keys: [Str]) -> Text {
  for key in keys { tab.press(key) }

  caption(tab)
}

test "with Watch, the arrows reach each guillemot of a crowd, and Enter opens its card" {
  tab = open_page()
  tab.press("1")
  tab.focus(canvas)
  expect caption_after(tab, ["right", "down", "down"])
    == "Winnie & Erlend Staffa, guillemots, at this site since year 8."
  expect caption_after(tab, ["left", "left"]).starts_with("Vaila & Angus Skomer,")
  expect caption_after(tab, ["left"]).starts_with("Tilly & Finlay Sula,")
  tab.press("enter")
  expect tab.texts(css(".pair h3")) == ["Tilly & Finlay"]
  expect tab.is_visible("In their first spring at this site.")
}

test "Shift with an arrow builds as it moves, and each tile is undone by itself" {
  tab = open_skerry()
  tab.click("Turf")
  tab.focus(canvas)
  for key in ["right", "shift+right", "shift+right"] { tab.press(key) }

  for column in [15, 16] {
    expect caption_at(tab, column, 3) == "A grassy cap for puffins, with 0 of its 6 units taken."
  }

  tab.click("Undo")
  expect tab.texts(css(".room")) == ["Room for up to 12", "Room for up to 1", "Room for up to 1"]
  tab.click("Undo")
  expect tab.texts(css(".room")) == ["Room for up to 18", "No room", "No room"]
  expect tab.is_disabled("Undo")
}
