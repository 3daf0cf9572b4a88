import test_tabs { BrowserTab, TestColor, wait }
import ./rules/samples { golden_year_8 }
import ./visitor { color, counts, drag, open_page, open_skerry, point_to }

with test_tabs

// A kittiwake's white breast is in the lower half of its tile, and the sea behind it isn't white.
fn shows_kittiwake(tab: BrowserTab, column: F64, row: F64) -> Bool {
  [-0.19, 0.19].any(side => color(tab, column + side, row - 0.06).r > 235)
}

test "a bird is painted at its nest once it has flown in" {
  tab = open_skerry()
  tab.set_frame_rate(4)
  drag(tab, "Rock", (11, 2), (11, 2))
  tab.click("Next spring")
  expect not shows_kittiwake(tab, 11.0, 3.0)
  wait(4500ms)
  expect shows_kittiwake(tab, 11.0, 3.0) and not shows_kittiwake(tab, 10.0, 3.0)
}

test "with less motion, it's there at once" {
  tab = open_skerry()
  tab.set_reduced_motion(true)
  drag(tab, "Rock", (11, 2), (11, 2))
  tab.click("Next spring")
  expect shows_kittiwake(tab, 11.0, 3.0)
}

test "a cliff that's all ledges fills up with guillemots" {
  set_time_limit(4m)
  tab = open_page(frame_rate: 1)
  tiles = List.filled(28 * 18, `"ledge"`) + List.filled(28, `"air"`)
  tab.store(:local, "cliff", "\{\"tiles\":[{tiles.join(",")}]}")
  for _ in 0..16 { tab.click("Next spring") }

  // There are 16 dry rows of 84 units.
  tab.reload()
  expect counts(tab) == ["1344", "0", "0"]
}

test "a perch with no way in has a red sign, until it's opened" {
  tab = open_page()
  tab.set_reduced_motion(true)
  drag(tab, "Ledge", (14, 11), (14, 11))
  point_to(tab, 1, 16)
  expect is_red(color(tab, 14.0, 11.05))
  drag(tab, "Crack", (13, 11), (13, 11))
  point_to(tab, 1, 16)
  expect not is_red(color(tab, 14.0, 11.05))
}

fn is_red(seen: TestColor) -> Bool { seen.r > 190 and seen.g < 90 }

// The rafts are centered a fifth, a half and four fifths of the way across. Only kittiwakes are
// offshore in this save, and the sea has nothing else so white or so dark.
test "only the species that are offshore have a raft" {
  tab = open_page(colony: golden_year_8)
  tab.set_reduced_motion(true)
  expect [5.1, 13.5, 21.9].map(column => has_raft(tab, column)) == [false, true, false]
}

fn has_raft(tab: BrowserTab, column: F64) -> Bool {
  [-0.6, -0.3, 0.0, 0.3, 0.6].any(aside => {
    seen = color(tab, column + aside, -0.55)
    seen.r > 150 or seen.b < 50
  })
}
