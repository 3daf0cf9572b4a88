import test_tabs { css }
import ../visitor { caption_at, counts, drag, families, open_page }

with test_tabs

// The arch has 22 tiles of broad rock, 17 of narrow rock, and caps of 2, 5, 4 and 2 tiles.
test "the counts and the room add up to what the arch can hold" {
  tab = open_page()
  expect counts(tab) == ["28", "17", "19"] and tab.is_visible("64 pairs nesting")
  expect tab.texts(css(".room")) == ["Room for up to 38", "No room", "No room"]
  expect tab.texts(css(".offshore")) == ["2 offshore", "6 offshore"]
}

test "blocking the gully puts its birds offshore, and Undo brings them home" {
  tab = open_page()
  drag(tab, "Rock", (11, 10), (11, 10))
  expect counts(tab) == ["28", "15", "19"]
    and tab.texts(css(".offshore")) == ["4 offshore", "6 offshore"]
  expect caption_at(tab, 10, 12) == "This tiny bracket has no way in. {way_in}"
  tab.click("Undo")
  expect counts(tab) == ["28", "17", "19"]
}

test "the caption describes the perch under the pointer, or else the tool" {
  tab = open_page()
  expect caption_at(tab, 6, 9) == "A long shelf for guillemots, with 21 of its 21 units taken."
  expect caption_at(tab, 5, 4) == "A long shelf for guillemots, with 0 of its 15 units taken."
  expect caption_at(tab, 9, 16) == "A grassy cap for puffins, with 14 of its 15 units taken."
  drag(tab, "Ledge", (1, 1), (1, 1))
  expect caption_at(tab, 1, 1) == "This tiny bracket is too low: the waves wash over it."
  expect caption_at(tab, 1, 15).starts_with("Drag along the rock")
}

const way_in = "Use Crack to cut up to it from the sea, or open it from the side."

test "the caption says how to open a ledge in the middle of the face, and that works" {
  tab = open_page()
  tab.click("New stack")
  tab.click("The Three Sisters")
  drag(tab, "Ledge", (12, 6), (14, 6))
  expect caption_at(tab, 13, 6) == "This long shelf has no way in. {way_in}"
  drag(tab, "Crack", (13, 0), (13, 5))
  expect caption_at(tab, 13, 6) == "A long shelf for guillemots, with 0 of its 9 units taken."
}

test "the diary and its chart show each year" {
  tab = open_page()
  expect tab.texts(css(".diary b")) == List.filled_by(8, i => "Year {8 - i}")
  expect tab.texts(css(".diary p")).last() == "9 pairs nested for the first time. 5 chicks fledged."
  expect tab.is_visible("Nesting pairs since year 1. The peak is 64.")

  // The 60 units of the tallest bar are shared among 64 pairs, and the puffins are on top.
  expect tab.attribute(css(".bar.guillemot:nth-last-child(3)"), "height") == "26.25"
  expect tab.attribute(css(".bar.guillemot:nth-last-child(3)"), "y") == "33.75"
  expect tab.attribute(css(".bar.puffin:last-child"), "y") == "0"
}

test "the challenges measure the colony, and one that's met is cheered once" {
  tab = open_page()
  tab.click("Challenges")
  expect tab.texts(css(".challenges small")) == [
    "21 of 36 guillemot pairs on one perch",
    "17 of 40 kittiwake pairs",
    "19 of 40 puffin pairs",
    "7 of 45 pairs in hollows",
    "4 of 7 generations of one family",
    "8 of 16 springs running at one site",
    "64 of 300 pairs in all",
  ]

  // This takes the highest shelf right through the stack, across the gully.
  drag(tab, "Ledge", (10, 9), (18, 9))
  expect tab.count(css(".toast")) == 0
  for _ in 0..3 { tab.click("Next spring") }

  expect tab.texts(css(".met h4")) == ["Shoulder to shoulder"] and tab.count(css(".toast")) == 1
  tab.click("Undo")
  tab.click("Redo")
  expect tab.count(css(".toast")) == 1
}

test "a first visit that's left alone has the same year 150 as ever" {
  set_time_limit(5m)
  tab = open_page(frame_rate: 1)
  for _ in 8..150 { tab.click("Next spring") }

  expect tab.texts(css("h2")) == ["Year 150"] and counts(tab) == ["66", "17", "19"]
  expect tab.texts(css(".offshore")) == ["23 offshore", "6 offshore", "7 offshore"]
  expect tab.texts(css(".diary p"))[0]
    == "88 pairs came back to their old sites, 14 nested for the first time, 36 found no room "
      + "and 14 didn't return. A summer gale swept the open ledges. 32 chicks fledged."
  tab.click("Families")
  expect families(tab).size == 11
  expect families(tab)[..4]
    == ["Sula guillemot 54", "Fidra kittiwake 15", "Mingulay puffin 12", "Foula guillemot 8"]
}
