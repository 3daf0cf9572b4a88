import test_tabs { wait }
import ../visitor {
  canvas, caption_at, counts, drag, open_page, open_skerry, pixel_of, point_to, shows_rock,
}

with test_tabs

test "a drag stacks rock, and is undone and redone as one step" {
  tab = open_page()
  expect shows_rock(tab, 8, 7) and not shows_rock(tab, 27, 12) and tab.is_disabled("Undo")
  drag(tab, "Rock", (27, 0), (27, 12))
  expect shows_rock(tab, 27, 12) and not shows_rock(tab, 27, 13)
  tab.click("Undo")
  expect not shows_rock(tab, 27, 12) and not shows_rock(tab, 27, 3) and tab.is_disabled("Undo")
  tab.click("Redo")
  expect shows_rock(tab, 27, 12) and tab.is_disabled("Redo")
}

test "what's undercut falls" {
  tab = open_page()
  expect shows_rock(tab, 24, 5)
  drag(tab, "Chisel", (22, 2), (25, 2))
  wait(2s)
  expect not shows_rock(tab, 24, 5)
}

test "a press that changes nothing leaves nothing to undo" {
  tab = open_page()
  drag(tab, "Chisel", (1, 15), (2, 15))
  expect tab.is_disabled("Undo")
}

test "Escape abandons a stroke, and moving on doesn't resume it" {
  tab = open_page()
  tab.click("Rock")
  point_to(tab, 27, 0)
  tab.pointer_down()
  point_to(tab, 27, 8)
  expect shows_rock(tab, 27, 7)
  tab.press("escape")
  point_to(tab, 27, 10)
  tab.pointer_up()
  expect not shows_rock(tab, 27, 7) and tab.is_disabled("Undo")
}

test "a touch that the browser cancels builds nothing" {
  tab = open_page()
  tab.click("Chisel")
  (x, y) = pixel_of(tab, 8.0, 7.0)
  tab.finger_down(canvas, x, y)
  tab.cancel_touch()
  wait(2s)
  expect shows_rock(tab, 8, 7) and tab.is_disabled("Undo")
}

test "a shelf that's walled at both ends stays empty until a crack is cut up to it" {
  tab = open_skerry()
  for end in [11, 16] { drag(tab, "Rock", (end, 2), (end, 2)) }

  tab.click("Next spring")
  expect counts(tab)[0] == "0"
    and caption_at(tab, 13, 2).starts_with("This long shelf has no way in.")
  drag(tab, "Crack", (12, 0), (12, 1))
  tab.click("Next spring")
  expect counts(tab)[0] == "3"
}

test "two tabs share one stack, and neither can undo the other's work" {
  set_time_limit(2m)
  first = open_skerry()
  second = open_page()
  drag(first, "Turf", (11, 2), (12, 2))
  drag(second, "Rock", (13, 2), (13, 2))
  expect first.is_disabled("Undo") and second.is_enabled("Undo")
  first.click("Next spring")
  expect counts(second) == ["3", "1", "3"]
  second.click("Next spring")
  expect first.is_visible("Year 2")
}
