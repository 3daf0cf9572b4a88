import json
import test_tabs { BrowserTab, becomes_true, css, role, wait }
import ../rules/cliff { Cliff }
import ../rules/samples { first_colony_in, golden_year_50 }
import ../rules/stacks { Stack }
import ../visitor {
  canvas, caption_at, color, counts, drag, neighborhoods, open_page, point_to, situation,
}

with test_tabs

const slider = "Look back"

fn slide_to(tab: BrowserTab, year: Int) { tab.type(slider, "{year}") }

// The year that the slider is at, which the sign has to agree with.
fn shown(tab: BrowserTab) -> Text {
  at = tab.attribute(slider, "aria-valuetext") else panic("the slider doesn't say where it is")
  if at == "Now" {
    expect tab.count(css(".past-sign")) == 0 and tab.value(slider) == tab.attribute(slider, "max")
  } else {
    expect tab.is_visible("Looking back at year {tab.value(slider)}")
      and tab.texts(css("h2")) == [at]
  }

  at
}

fn saves(tab: BrowserTab) -> List<Text?> { ["cliff", "colony"].map(key => tab.stored(:local, key)) }

// All that the journal says, on each of its pages.
fn journal(tab: BrowserTab) -> List<Text> {
  ["Diary", "Challenges", "Families"].flat_map(section => {
    tab.click(css("[role=tab]", text: section))
    tab.texts(css(".journal"))
  })
}

// Soil is brown, and the sky isn't.
fn shows_turf(tab: BrowserTab) -> Bool {
  seen = color(tab, 23.2, 7.7)
  seen.r > seen.b + 10
}

test "a year shows the cliff as its spring found it, and its own nests and journal" {
  set_time_limit(2m)
  tab = open_page()
  noted = journal(tab)
  drag(tab, "Chisel", (23, 8), (24, 8))
  slide_to(tab, 8)
  expect shown(tab) == "Year 8" and shows_turf(tab) and journal(tab) == noted
  tab.click("Back to now")
  for _ in 0..2 { tab.click("Next spring") }

  slide_to(tab, 8)
  expect shown(tab) == "Year 8" and shows_turf(tab) and journal(tab) == noted
  expect caption_at(tab, 23, 9).contains("puffins, at this site since year")
  slide_to(tab, 9)
  expect shown(tab) == "Year 9" and not shows_turf(tab) and counts(tab)[2] == "16"
  slide_to(tab, 1)
  expect counts(tab) == ["3", "3", "3"] and neighborhoods(tab).is_empty()
  expect caption_at(tab, 23, 9) == "A grassy cap for puffins, with 0 of its 6 units taken."
}

test "a past year's birds are at their nests at once, and later ones aren't" {
  tab = open_page()
  for (year, is_there) in [(1, false), (7, true), (2, false), (9, true)] {
    slide_to(tab, year)

    // Only a kittiwake's nest of seaweed is this dark.
    expect (year, color(tab, 26.0, 5.55).r < 150) == (year, is_there)
  }
}

test "looking back changes nothing, and leaves the tool and the undo history as they were" {
  set_time_limit(3m)
  tab = open_page(frame_rate: 1)
  drag(tab, "Ledge", (5, 7), (8, 7))
  drag(tab, "Rock", (27, 0), (27, 0))
  tab.click("Undo")
  tab.click("Let years pass")
  before = saves(tab)

  slide_to(tab, 3)
  for control in [
    "Rock", "Ledge", "Crack", "Turf", "Chisel", "Undo", "Redo", "Next spring", "Let years pass",
  ] {
    expect tab.is_disabled(control)
  }

  point_to(tab, 5, 2)
  tab.pointer_down()
  point_to(tab, 12, 2)
  tab.pointer_up()
  tab.click("Watch")
  for key in ["n", "p", "control+z", "control+shift+z", "6", "enter", "shift+left", "1"] {
    tab.press_in(canvas, key)
    expect saves(tab) == before
  }

  tab.click("Zoom in")
  wait(20s)
  expect shown(tab) == "Year 3" and saves(tab) == before and tab.is_enabled("Zoom out")

  tab.click("Back to now")
  expect shown(tab) == "Now" and tab.is_focused(slider) and tab.is_enabled("Redo")
  expect tab.texts(css(".dock [aria-pressed=true]")) == ["Rock"]
  tab.click("Undo")
  expect saves(tab) == [json.encode(Stack.arch.cliff()), before[1]]
}

test "the slider works by the keys, the pointer and a finger" {
  set_time_limit(2m)
  tab = open_page()
  for (key, year) in [("left", "Year 8"), ("home", "Year 1"), ("right", "Year 2"), ("end", "Now")] {
    tab.press_in(slider, key)
    expect shown(tab) == year
  }

  box = tab.bounding_box(slider)
  tab.point_at(slider, box.width - 5.0, box.height / 2.0)
  tab.pointer_down()
  tab.point_at(slider, box.width / 2.0, box.height / 2.0)
  expect shown(tab) == "Year 5" and tab.bounding_box(slider) == box
  tab.pointer_up()

  tab.finger_down(slider, box.width / 2.0, box.height / 2.0)
  tab.finger_move(slider, box.width / 4.0, box.height / 2.0)
  tab.finger_up()
  expect shown(tab) == "Year 3"
}

test "a tab stays on its year while another passes years, until the diary has lost it" {
  set_time_limit(3m)
  tab = open_page(frame_rate: 1, colony: json.encode(first_colony_in(45)))
  for (key, year) in [("left", "Year 45"), ("home", "Year 16"), ("right", "Year 17")] {
    tab.press_in(slider, key)
    expect shown(tab) == year
  }

  in_year_17 = tab.texts(css(".counts"))
  second = open_page()
  drag(second, "Chisel", (23, 8), (24, 8))
  second.click("Next spring")
  expect shown(tab) == "Year 17" and tab.texts(css(".counts")) == in_year_17
  second.click("Next spring")
  expect shown(tab) == "Now" and tab.texts(css("h2")) == ["Year 47"] and shown(second) == "Now"
}

test "a reload, or a new stack in any tab, returns to Now" {
  set_time_limit(3m)
  tab = open_page()
  slide_to(tab, 2)
  tab.reload()
  expect shown(tab) == "Now"

  slide_to(tab, 2)
  starter = if each(true, false) { tab } else { open_page() }
  starter.click("New stack")
  starter.click("A low skerry")
  expect shown(tab) == "Now" and tab.is_disabled(slider)
  for _ in 0..3 { starter.click("Next spring") }

  expect shown(tab) == "Now" and tab.texts(css("h2")) == ["Year 3"]
}

test "an older save opens with its nests, and offers only its springs from now on" {
  cliff = Cliff.from_picture("__#\"\".___\n#########\n#########")
  tab = open_page(cliff: cliff, colony: golden_year_50)
  expect shown(tab) == "Now" and counts(tab) == ["3", "1", "2"] and tab.is_disabled(slider)
  tab.click("Next spring")
  for (key, year) in [("home", "Year 51"), ("right", "Now")] {
    tab.press_in(slider, key)
    expect shown(tab) == year
  }
}

test "a challenge that was met in a past year is ticked, and isn't cheered" {
  set_time_limit(2m)
  tab = open_page()
  drag(tab, "Ledge", (10, 9), (18, 9))
  for _ in 0..3 { tab.click("Next spring") }

  tab.click("Undo")
  tab.reload()
  expect tab.count(css(".toast")) == 0
  tab.click("Challenges")
  slide_to(tab, 11)
  expect tab.texts(css(".met h4")) == ["Shoulder to shoulder"] and tab.count(css(".toast")) == 0
}

test "a postcard is of the year that's shown" {
  tab = open_page()
  slide_to(tab, 3)
  tab.click("Postcard")
  expect becomes_true(5s, () => tab.downloads().size == 1)
  expect tab.downloads()[0].name == "seabirds-year-3.png"
}

test "a followed pair stays followed, from before its arrival until after it has gone" {
  set_time_limit(2m)
  tab = open_page(frame_rate: 1, colony: json.encode(first_colony_in(28)))
  slide_to(tab, 8)
  drag(tab, "Watch", (26, 6), (26, 6))
  for (year, situation) in [
    (8, "At the same site for 3 springs running."),
    (5, "Not here yet."),
    (6, "In their first spring at this site."),
    (29, "Last seen in year"),
    (1, "Not here yet."),
  ] {
    slide_to(tab, year)
    expect tab.texts(css(".pair h3")) == ["Morag & Magnus"]
    expect tab.texts(css(".situation"))[0].starts_with(situation)
    expect tab.has_text(css(".pair"), "Didn't return.") == (year == 29)
  }

  expect tab.texts(css(".pair")) == ["Morag & Magnus Not here yet."]
}

test "in year 1, each pair is alone in its tree, and none of its chicks has come back" {
  set_time_limit(2m)
  tab = open_page()
  slide_to(tab, 1)
  tab.click("Families")
  families = tab.texts(css(".families td:first-child"))
  expect families.size == 9
  for family in families {
    tab.click(family)
    expect tab.texts(role(:treeitem)) == ["{tab.texts(css(".pair h3"))[0]} since 1"]
    expect tab.texts(css(".brood"))[0] is "No chicks fledged." | "1 chick fledged."
    tab.click("Back to all families")
  }
}

test "on a phone, the cliff and the slider stay put while a followed pair's tree grows" {
  set_time_limit(2m)
  tab = open_page()
  tab.resize(360, 740)
  wait(500ms)
  drag(tab, "Watch", (26, 6), (26, 6))
  wait(500ms)
  tab.scroll_by(css(".situation"), 0.0, -2000.0)
  wait(1s)
  box = tab.bounding_box(canvas)
  for key in List.filled(5, "left") + List.filled(5, "right") + ["home", "end", "home"] {
    tab.press_in(slider, key)
    wait(500ms)
    expect tab.bounding_box(canvas) == box and not tab.overflows_horizontally(css("html"))
  }

  tab.click("Back to now")
  wait(500ms)
  expect tab.bounding_box(canvas) == box and tab.count(role(:treeitem)) > 1
  expect tab.texts(css(".family-tree [aria-selected=true]")) == ["Morag & Magnus since 6"]
}
