import test_tabs { BrowserTab, css, role, wait }
import ./rules/stacks { Stack }
import ./visitor { Hand, aim_at, canvas, doings, middle_of, open_page, pixel_of, tap_at }

with test_tabs

// A finger doesn't land on quite the same spot again.
fn press_twice(tab: BrowserTab, hand: Hand, spot: (F64, F64)) {
  if hand == :finger {
    tap_at(tab, spot)
    wait(250ms)
    tap_at(tab, (spot.0 - 6.0, spot.1 + 3.0))
  } else {
    (target, x, y) = aim_at(tab, spot)
    tab.point_at(target, x, y)
    tab.double_click(target)
  }

  wait(1s)
}

fn open_dialog(tab: BrowserTab, name: Str) {
  tab.click(name)
  wait(1s)
}

test "a double click outside a dialog only closes it, whatever is behind" {
  set_time_limit(5m)
  hand = each(Hand.mouse, Hand.finger)
  tab = open_page(hand: hand, frame_rate: 1)
  (x, y) = pixel_of(tab, 2.0, 8.0)
  behind = tab.bounding_boxes(css("button, input")).map(middle_of) + [(x, y)]
  for name in ["New stack", "Field guide"] {
    open_dialog(tab, name)
    box = tab.bounding_box(role(:dialog))
    tab.press("escape")
    for spot in behind {
      if box.x <= spot.0 <= box.x + box.width and box.y <= spot.1 <= box.y + box.height { continue }
      open_dialog(tab, name)
      press_twice(tab, hand, spot)
      expect (spot, doings(tab)) == (spot, ["Ledge", "Year 8"]) and tab.is_disabled("Undo")
    }
  }
}

test "a double click on any button of a dialog does what one click does, in any window" {
  set_time_limit(5m)
  hand = each(Hand.mouse, Hand.finger)
  (width, height) = each((1280, 800), (390, 844), (844, 390))
  tab = open_page(width, height, hand: hand, frame_rate: 1)
  presses = [("Field guide", "Close", "Year 8"), ("New stack", "Keep my stack", "Year 8")]
    + Stack.all.map(stack => ("New stack", stack.title, "Before the birds"))
  for (name, button, year) in presses {
    open_dialog(tab, name)
    press_twice(tab, hand, middle_of(tab.bounding_box(button)))
    expect (button, doings(tab)) == (button, ["Ledge", year]) and tab.is_disabled("Undo")
  }
}

test "a double click on Back to now builds nothing on the cliff under it" {
  hand = each(Hand.mouse, Hand.finger)
  tab = open_page(390, 844, hand: hand, frame_rate: 1)
  tab.type("Look back", "3")
  box = tab.bounding_box("Back to now")
  press_twice(tab, hand, (box.x + 20.0, box.y + box.height - 5.0))
  expect doings(tab) == ["Ledge", "Year 8"] and tab.is_disabled("Undo")
}

test "a double click on a bird only follows it, though the page has jumped to its card" {
  set_time_limit(5m)
  hand = each(Hand.mouse, Hand.finger)
  (width, height) = each((390, 844), (820, 1106), (900, 1400))
  tab = open_page(width, height, hand: hand, frame_rate: 1)
  tab.click("Watch")
  for (column, row, name) in [
    (17.0, 13.0, "Effie & Magnus"), (18.0, 12.0, "Greta & Hamish"), (22.0, 8.0, "Olive & Rolf"),
    (26.0, 2.0, "Isla & Hamish"), (2.0, 2.0, "Ailsa & Hamish"), (4.0, 6.0, "Astrid & Magnus"),
  ] {
    tab.scroll_by(css("h1"), 0.0, -5000.0)
    (x, y) = pixel_of(tab, column, row)
    box = tab.bounding_box(canvas)
    press_twice(tab, hand, (box.x + x, box.y + y))
    expect tab.texts(css(".pair h3")) == [name] and doings(tab) == ["Watch", "Year 8"]
  }
}

test "quick presses on one control, or on the cliff, all count" {
  hand = each(Hand.mouse, Hand.finger)
  tab = open_page(hand: hand, frame_rate: 1)
  press_twice(tab, hand, middle_of(tab.bounding_box("Next spring")))
  expect tab.is_visible("Year 10")

  // Each tile drops onto the last.
  tab.click("Rock")
  (x, y) = pixel_of(tab, 0.0, 10.0)
  press_twice(tab, hand, (x, tab.bounding_box(canvas).y + y))
  tab.click("Undo")
  expect tab.is_enabled("Undo")
}
