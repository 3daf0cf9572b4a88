// What the page tests share: opening the page, finding a tile on its canvas, and reading it back.
import json
import test_tabs { BoundingBox, BrowserTab, TestColor, css, open_blank_tab, wait }
import ./rules/cliff { Cliff }

pub const canvas = css("canvas")

pub type Hand = mouse | finger

// A cliff, or a colony's saved text, is in the browser's storage before the page loads. A lower
// frame rate makes long waits cheaper.
pub fn open_page(
  width: Int = 1280,
  height: Int = 800,
  hand: Hand = :mouse,
  frame_rate: Int = 4,
  cliff: Cliff? = none,
  colony: Str? = none,
) -> BrowserTab {
  tab = open_blank_tab()
  if hand == :finger { tab.add_touch_screen() }
  if cliff is some(built) { tab.store(:local, "cliff", json.encode(built)) }
  if colony is some(saved) { tab.store(:local, "colony", saved) }
  tab.resize(width, height)
  tab.set_frame_rate(4)
  tab.visit("/")
  wait(500ms)
  tab.set_frame_rate(frame_rate)
  tab
}

// The skerry's only dry perch is its flat top, which is row 2 of columns 11 to 16.
pub fn open_skerry(frame_rate: Int = 4) -> BrowserTab {
  tab = open_page()
  tab.click("New stack")
  tab.click("A low skerry")
  tab.set_frame_rate(frame_rate)
  tab
}

pub fn middle_of(box: BoundingBox) -> (F64, F64) {
  (box.x + box.width / 2.0, box.y + box.height / 2.0)
}

// A point of the window, as a step takes it. While a dialog is open, every point is that one's.
pub fn aim_at(tab: BrowserTab, spot: (F64, F64)) -> (Text, F64, F64) {
  target = css(if tab.count(css("dialog")) == 0 { "html" } else { "dialog" })
  box = tab.bounding_box(target)
  (target, spot.0 - box.x, spot.1 - box.y)
}

// Taps a point of the window, whatever is there.
pub fn tap_at(tab: BrowserTab, spot: (F64, F64)) {
  (target, x, y) = aim_at(tab, spot)
  tab.finger_down(target, x, y)
  tab.finger_up()
}

// A scroll stops at a whole pixel, so half of one may be over the edge.
pub fn is_within(inner: BoundingBox, outer: BoundingBox) -> Bool {
  outer.x - 0.5 <= inner.x
    and outer.y - 0.5 <= inner.y
    and inner.x + inner.width <= outer.x + outer.width + 0.5
    and inner.y + inner.height <= outer.y + outer.height + 0.5
}

pub fn window_of(width: Int, height: Int) -> BoundingBox {
  BoundingBox { x: 0.0, y: 0.0, width: F64(width), height: F64(height) }
}

// This is worked out apart from the page's camera. The scene is 28 tiles of 36 across, and 736
// high. It's centered in the canvas, and its 19 rows begin at its top. A canvas is painted at a
// whole number of pixels, even if its box has a fraction more.
pub fn pixel_of(tab: BrowserTab, column: F64, row: F64) -> (F64, F64) {
  box = tab.bounding_box(canvas)
  scale = min(box.width.round() / 1008.0, box.height.round() / 736.0)
  (
    box.width / 2.0 + ((column + 0.5) * 36.0 - 504.0) * scale,
    box.height / 2.0 + ((18.5 - row) * 36.0 - 368.0) * scale,
  )
}

pub fn point_to(tab: BrowserTab, column: Int, row: Int) {
  (x, y) = pixel_of(tab, F64(column), F64(row))
  tab.point_at(canvas, x, y)
}

pub fn drag(tab: BrowserTab, tool: Str, from: (Int, Int), to: (Int, Int)) {
  tab.click(tool)
  point_to(tab, from.0, from.1)
  tab.pointer_down()
  point_to(tab, to.0, to.1)
  tab.pointer_up()
}

pub fn color(tab: BrowserTab, column: F64, row: F64) -> TestColor {
  wait(300ms)
  (x, y) = pixel_of(tab, column, row)
  tab.color_at(canvas, x, y)
}

// Rock is warm, and the sky and the sea are cool.
pub fn shows_rock(tab: BrowserTab, column: Int, row: Int) -> Bool {
  seen = color(tab, F64(column), F64(row))
  seen.r > seen.b + 25 and seen.r > seen.g + 10
}

// Fidra has one neighborhood on the small stack, and one across the water from it. These points are
// in the corners of their labels.
pub fn fidra_labels(tab: BrowserTab) -> List<Text> {
  [(26.45, 4.97), (18.45, 6.97)].map(((column, row)) => {
    seen = color(tab, column, row)
    match (seen.r, seen.g, seen.b) {
      (0xf8, 0xf3, 0xe8) => "plain"
      (0xff, 0xe2, 0x78) => "highlighted"
      else => "none"
    }
  })
}

pub fn caption(tab: BrowserTab) -> Text { tab.texts(css(".caption")).join("") }

pub fn caption_at(tab: BrowserTab, column: Int, row: Int) -> Text {
  point_to(tab, column, row)
  caption(tab)
}

// The year, any dialog's title, any sign of looking back, and every switch that's on.
pub fn doings(tab: BrowserTab) -> List<Text> {
  tab.texts(css("h2, .past-sign, [aria-pressed=true]"))
}

// The pairs nesting, for guillemots, kittiwakes and puffins.
pub fn counts(tab: BrowserTab) -> List<Text> { tab.texts(css(".nesting")) }

pub fn families(tab: BrowserTab) -> List<Text> { tab.texts(css(".families tr:has(.swatch)")) }

pub fn neighborhoods(tab: BrowserTab) -> List<Text> {
  tab.texts(css(".neighborhoods tr:has(.swatch)"))
}

// What the open card says of where its pair is.
pub fn situation(tab: BrowserTab) -> Text { tab.texts(css(".situation")).join("") }
