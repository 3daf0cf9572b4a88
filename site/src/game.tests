import test_tabs { css }
import ./visitor { counts, drag, open_page, open_skerry, situation }

with test_tabs

// README.md's first colony takes these steps, and gives these answers.
test "a new stack starts empty, and each species comes to what's built for it" {
  tab = open_skerry()
  expect tab.is_visible("Before the birds") and counts(tab) == ["0", "0", "0"]
  expect tab.texts(css(".room")) == ["Room for up to 18", "No room", "No room"]

  drag(tab, "Turf", (11, 2), (11, 2))
  drag(tab, "Rock", (12, 2), (12, 2))
  expect tab.texts(css(".room")) == ["Room for up to 12", "Room for up to 1", "Room for up to 1"]
  tab.click("Next spring")
  expect counts(tab) == ["3", "1", "1"]
    and tab.texts(css(".offshore")) == ["2 offshore", "2 offshore"]
  expect tab.texts(css(".diary p"))[0]
    .starts_with("5 pairs nested for the first time and 4 found no room.")

  drag(tab, "Watch", (11, 3), (11, 3))
  expect tab.texts(css(".pair h3")) == ["Nessa & Rory"]
  expect situation(tab) == "In their first spring at this site."
  tab.click("Next spring")
  expect situation(tab) == "At the same site for 2 springs running."
}

test "someone can back out of starting again, and can't undo into the old stack if they don't" {
  tab = open_page()
  drag(tab, "Rock", (27, 0), (27, 0))
  tab.click("New stack")
  tab.click("Keep my stack")
  expect tab.is_visible("Year 8") and tab.is_enabled("Undo")
  tab.click("New stack")
  tab.click("The Three Sisters")
  expect tab.is_visible("Before the birds") and tab.is_disabled("Undo")
}
