import json
import test_tabs { BrowserTab, css, role, wait }
import ./visitor { drag, is_within, middle_of, open_page, tap_at, window_of }

with test_tabs

const warning = css(
  "dialog p",
  text: "This replaces your cliff, your colony and its history. It can't be undone.",
)

const finger = 44.0  // pixels across

fn has_the_first_colony(tab: BrowserTab) -> Bool {
  tab.texts(css(".journal > header")) == ["Year 8 64 pairs nesting"]
}

// The title and the warning are whole, in the part of the dialog that shows, with no stack over
// them.
fn warns(tab: BrowserTab, width: Int, height: Int) -> Bool {
  dialog = tab.bounding_box(role(:dialog))
  is_within(dialog, window_of(width, height)) and [css("dialog h2"), warning].all(words => {
    box = tab.bounding_box(words)
    is_within(box, dialog) and not box.overlaps(tab.bounding_box(css(".choices")))
  })
}

test "on a small screen, the warning is in view from the start, and at each stack" {
  set_time_limit(3m)
  (width, height) = each((320, 454), (375, 553), (800, 304), (844, 340))
  tab = open_page(width, height, hand: :finger)
  tab.tap("New stack")
  wait(1s)
  expect warns(tab, width, height)
  for stack in Stack.all {
    tab.hover(stack.title)
    expect warns(tab, width, height)
  }

  tab.tap("Keep my stack")
  expect has_the_first_colony(tab)
  wait(1s)
  tab.tap("New stack")
  wait(1s)
  tab.tap("A low skerry")
  expect tab.is_visible("Before the birds")
}

test "a second tap where New stack was, or Enter, starts no stack" {
  set_time_limit(3m)
  (width, height) = each((750, 342), (800, 304))
  tab = open_page(width, height, hand: :finger)
  spot = middle_of(tab.bounding_box("New stack"))
  tap_at(tab, spot)
  wait(600ms)
  tap_at(tab, spot)
  expect has_the_first_colony(tab)
  tab.reload()
  expect has_the_first_colony(tab)

  tab.tap("New stack")
  tab.press("enter")
  expect has_the_first_colony(tab) and tab.count(role(:dialog)) == 0
}

// The page's own header is at the top, so a scroll can only move the button up from where it
// starts.
test "in any window, a stack can be picked only under its warning, and never where New stack was" {
  set_time_limit(5m)
  width = each(320, 375, 568, 750, 961, 1280)
  tab = open_page(width, 800, hand: :finger, frame_rate: 1)
  for height in [256, 304, 360, 417, 553, 800] {
    tab.resize(width, height)
    tab.focus("New stack")
    button = tab.bounding_box("New stack")
    tab.press("enter")
    expect (height, warns(tab, width, height)) == (height, true)
    for stack in Stack.all {
      tab.focus(stack.title)
      choices = tab.bounding_box(css(".choices"))
      expect (height, warns(tab, width, height)) == (height, true)
      expect tab.bounding_box(stack.title).overlaps(choices) and choices.height >= finger
      expect choices.y >= button.y + button.height + finger / 2.0
    }

    tab.press("escape")
  }
}

test "toasts don't cover the warning, and are back once the dialog has closed" {
  tab = open_page(800, 304, hand: :finger)
  for key in ["cliff", "colony"] { tab.store(:local, key, "damaged") }

  tab.tap("New stack")
  expect warns(tab, 800, 304) and not tab.is_visible(css(".toast"))
  tab.press("escape")
  expect tab.texts(css(".toast")).size == 2
}

test "a double click in the dialog builds nothing, and a click a second later does" {
  set_time_limit(2m)
  picked = each(some(Stack.skerry), some(Stack.arch), some(Stack.sisters), none)
  tab = open_page()
  tab.click("New stack")
  wait(1s)
  tab.double_click(picked?.title else "Keep my stack")
  expect tab.is_disabled("Undo")
  expect tab.stored(:local, "cliff") == picked.map(stack => json.encode(stack.cliff()))
  expect has_the_first_colony(tab) == (picked is none)
  wait(1s)
  drag(tab, "Ledge", (20, 8), (20, 8))
  expect tab.is_enabled("Undo")
}
