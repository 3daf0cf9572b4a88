import test_tabs { BrowserTab, css, role, wait }
import ./rules/approach { Airways }
import ./rules/names { pair_name }
import ./rules/samples { first_colony_in, golden_year_8 }
import ./rules/stacks { Stack }
import ./visitor {
  canvas, caption_at, color, doings, drag, fidra_labels, is_within, open_page, open_skerry,
  pixel_of, situation, window_of,
}

with test_tabs

// Pearl & Sandy have the middle unit of this tile, on the arch's highest shelf.
fn follow_pearl() -> BrowserTab {
  tab = open_page(colony: golden_year_8)
  drag(tab, "Watch", (7, 9), (7, 9))
  tab
}

test "watching a bird opens its history, and builds nothing" {
  tab = follow_pearl()
  expect caption_at(tab, 7, 9) == "Pearl & Sandy Skomer, guillemots, at this site since year 4."
  expect tab.texts(css(".pair h3")) == ["Pearl & Sandy"] and tab.is_disabled("Undo")
  expect tab.is_visible("Skomer family, generation 2")
  expect situation(tab) == "At the same site for 5 springs running."
  expect tab.texts(css(".brood")) == ["3 chicks fledged, and 2 came back to nest."]
  expect tab.texts(css(".pair .diary p")) == ["Settled 9 tiles up and 8 across."]
  expect tab.count(role(:treeitem)) == 9
}

test "a click on the sky stops following, and the lists of families are back" {
  tab = open_page()
  drag(tab, "Watch", (17, 13), (17, 13))
  expect tab.texts(css(".pair h3")) == ["Effie & Magnus"]
  wait(1s)
  drag(tab, "Watch", (1, 16), (1, 16))
  expect tab.count(css(".pair")) == 0
  expect tab.texts(css("[role=tabpanel] h3")) == ["Neighborhoods", "All families"]
}

test "a family is traced up by the card and down by the tree" {
  tab = follow_pearl()
  tab.click(css(".origin button"))
  expect tab.texts(css(".pair h3")) == ["Morag & Angus"]
  expect tab.texts(css(".origin"))
    == ["They came from Skomer as strangers, and founded the family."]
  tab.click(css("[role=treeitem]", showing: "Una & Gil"))
  expect tab.is_visible("Skomer family, generation 3")
}

test "a pair keeps a site that's mended before spring" {
  tab = follow_pearl()
  drag(tab, "Rock", (7, 9), (7, 9))
  expect situation(tab).starts_with("Their site is spoiled.")
  drag(tab, "Ledge", (7, 9), (7, 9))
  tab.click("Next spring")
  expect situation(tab) == "At the same site for 6 springs running."
}

test "a pair moves from a site that isn't mended, and Undo doesn't move it back" {
  tab = follow_pearl()
  drag(tab, "Rock", (7, 9), (7, 9))
  tab.click("Next spring")
  tab.click("Undo")
  expect situation(tab) == "In their first spring at this site."
  expect tab.texts(css(".pair .diary p"))[1].starts_with("Moved to a site")
}

test "the list of families accounts for every nest, with the largest first" {
  tab = open_page(colony: golden_year_8)
  tab.click("Families")
  expect tab.texts(css(".families td"))[..3] == ["Skomer", "guillemot", "9"]
  expect tab.texts(css(".families td:last-child")).sum(text => text.to_int() else 0) == 72
  tab.click("Skomer")
  expect tab.texts(css(".pair h3")) == ["Morag & Angus"]
  tab.click("Back to all families")
  expect tab.is_visible("Noss")
}

test "the list of families leaves out the nests that building has spoiled" {
  tab = open_page(colony: golden_year_8)
  tab.click("Families")
  drag(tab, "Rock", (11, 10), (11, 10))
  expect tab.is_visible("70 pairs nesting")
  expect tab.texts(css(".families td:last-child")).sum(text => text.to_int() else 0) == 70
}

test "only the followed family's nests have its color" {
  tab = follow_pearl()

  // Skomer's color is a cyan. Una & Gil are in the family, and the pair two units left aren't.
  relative = color(tab, 9.0, 8.3)
  stranger = color(tab, 8.33, 8.3)
  expect relative.b > relative.r + 100 and stranger.b < stranger.r
}

test "a pair of the old colony isn't followed into a new one" {
  tab = follow_pearl()
  tab.click("New stack")
  tab.click("The Great Arch")
  for _ in 0..5 { tab.click("Next spring") }

  expect tab.count(css(".pair")) == 0
}

test "a stack with no birds has no families" {
  tab = open_skerry()
  tab.click("Families")
  expect tab.is_visible("No family has settled yet.")
}

// A tie ends in a yellow dot, 29 above the floor. Kirsty & Rolf are Pearl & Sandy's offspring, and
// Olive & Torquil are a sibling's. Both pairs are in the hollow.
test "a followed pair is tied to its offspring, and not to the rest of its family" {
  tab = follow_pearl()
  tab.set_reduced_motion(true)
  ends = [15.33, 12.33].map(column => color(tab, column, 7.3))
  expect ends.map(seen => seen.r > 220 and seen.b < 160) == [true, false]
}

test "the diary and a pair's story tell of the homecomings once the gully is open again" {
  set_time_limit(2m)
  tab = open_page(colony: golden_year_8)
  for _ in 0..2 { tab.click("Next spring") }

  drag(tab, "Watch", (14, 7), (14, 7))
  drag(tab, "Rock", (11, 4), (11, 4))
  tab.click("Next spring")
  expect situation(tab) == "Waiting offshore for a site."
  tab.click("Undo")
  tab.click("Next spring")
  expect tab.texts(css(".pair .diary li")).last() == "Year 12 Came back to their old site."
  expect situation(tab) == "Back at their old site this spring."
  tab.click("Diary")
  expect tab.texts(css(".diary p"))[0]
    .starts_with("101 pairs came back to their old sites, 1 nested for the first time")
}

fn shows_the_name(tab: BrowserTab) -> Bool {
  wait(500ms)
  (name, panel) = (tab.bounding_box(css(".pair h3")), tab.bounding_box(role(:tabpanel)))
  panel.y <= name.y and name.y + name.height <= panel.y + panel.height
}

test "a pair's name is in view, whether it's picked on the cliff or at the foot of a long tree" {
  set_time_limit(2m)
  tab = open_page()
  for _ in 0..4 { tab.click("Next spring") }

  for place in [(4, 9), (7, 9), (10, 9), (14, 7), (16, 7), (5, 4), (17, 4)] {
    drag(tab, "Watch", place, place)
    expect shows_the_name(tab)
    tab.press_in("Family tree", "end")
    tab.press("enter")
    expect shows_the_name(tab)
  }
}

test "the Families view labels each neighborhood, and highlights the followed pair's" {
  tab = open_page()
  expect fidra_labels(tab) == ["none", "none"]
  tab.click("Families")
  expect fidra_labels(tab) == ["plain", "plain"]
  drag(tab, "Watch", (22, 8), (22, 8))
  expect fidra_labels(tab) == ["highlighted", "plain"]
  drag(tab, "Rock", (22, 8), (22, 8))
  expect fidra_labels(tab) == ["none", "plain"]
}

fn watch_by_touch(width: Int, height: Int) -> BrowserTab {
  tab = open_page(width, height, hand: :finger)
  tab.tap("Watch")
  tab
}

// The page is scrolled to its top first.
fn tap_bird(tab: BrowserTab, column: F64, row: F64) {
  tab.scroll_by(css("h1"), 0.0, -5000.0)
  (x, y) = pixel_of(tab, column, row)
  tab.finger_down(canvas, x, y)
  tab.finger_up()
  wait(1s)
}

// The name on the card, if it's in the window.
fn name_in_view(tab: BrowserTab, width: Int, height: Int) -> Text? {
  name = try tab.texts(css(".pair h3")).first()
  if is_within(tab.bounding_box(css(".pair h3")), window_of(width, height)) { name } else { none }
}

test "a tap on a bird doesn't press Let years pass, which the jump to its card brings under it" {
  set_time_limit(2m)
  tab = watch_by_touch(412, 785)
  tab.set_frame_rate(1)
  tap_bird(tab, 17.0, 13.0)
  expect name_in_view(tab, 412, 785) == "Effie & Magnus"
  wait(20s)
  expect doings(tab) == ["Watch", "Year 8"]
}

test "on a phone on its side, a tap on a bird gives its own card, with its name in view" {
  tab = watch_by_touch(844, 390)
  tap_bird(tab, 5.33, 9.0)
  expect tab.texts(css(".pair h3")) == ["Wren & Fergus"]
  expect name_in_view(tab, 844, 390) == "Wren & Fergus"
}

test "a tap on any bird shows that bird's card and does nothing else, even if it's already followed" {
  set_time_limit(10m)
  (width, height) = each((844, 390), (390, 844), (820, 1106))
  birds = first_colony_in(8).residents(Airways(Stack.arch.cliff()))
  expect birds.size == 64
  tab = watch_by_touch(width, height)
  tab.set_frame_rate(1)
  for bird in birds + [birds[63]] {
    tap_bird(tab, F64(bird.nest.start + bird.nest.end()) / 6.0 - 0.5, F64(bird.nest.row))
    expect name_in_view(tab, width, height) == pair_name(bird.id)
    expect is_within(tab.bounding_box(css(".situation")), window_of(width, height))
    expect doings(tab) == ["Watch", "Year 8"]
  }
}

test "a tapped bird's name is in view in a wide, short window too" {
  set_time_limit(2m)
  height = each(340, 400, 600)
  tab = watch_by_touch(980, height)
  tap_bird(tab, 17.0, 13.0)
  expect shows_the_name(tab) and name_in_view(tab, 980, height) == "Effie & Magnus"
}
