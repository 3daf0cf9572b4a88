import test_tabs { BrowserTab, wait }
import ./visitor { color, counts, drag, open_page, open_skerry }

with test_tabs

// A kittiwake's white breast is in the lower half of its tile, and the sea behind it isn't white.
fn shows_kittiwake(tab: BrowserTab, column: F64, row: F64) -> Bool {
  [-0.19, 0.19].any(side => color(tab, column + side, row - 0.06).r > 235)
}

test "a bird is painted at its nest once it has flown in" {
  tab = open_skerry()
  tab.set_frame_rate(4)
  drag(tab, "Rock", (11, 2), (11, 2))
  tab.click("Next spring")
  expect not shows_kittiwake(tab, 11.0, 3.0)
  wait(4500ms)
  expect shows_kittiwake(tab, 11.0, 3.0) and not shows_kittiwake(tab, 10.0, 3.0)
}

test "with less motion, it's there at once" {
  tab = open_skerry()
  tab.set_reduced_motion(true)
  drag(tab, "Rock", (11, 2), (11, 2))
  tab.click("Next spring")
  expect shows_kittiwake(tab, 11.0, 3.0)
}

test "a cliff that's all ledges fills up with guillemots" {
  set_time_limit(4m)
  tab = open_page()
  tab.set_frame_rate(1)
  tiles = List.filled(28 * 18, `"ledge"`) + List.filled(28, `"air"`)
  tab.store(:local, "cliff", "\{\"tiles\":[{tiles.join(",")}]}")
  for _ in 0..16 { tab.click("Next spring") }

  // There are 16 dry rows of 84 units.
  tab.reload()
  expect counts(tab) == ["1344", "0", "0"]
}
