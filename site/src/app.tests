import test_tabs { BrowserTab, becomes_true, css, wait }
import ./visitor { canvas, drag, open_page, open_skerry, shows_rock }

with test_tabs

test "the keys build too, and stop at the edge of the grid" {
  set_time_limit(2m)
  tab = open_page()
  tab.click("Rock")
  tab.focus(canvas)
  for _ in 0..20 { tab.press("right") }
  for _ in 0..4 { tab.press("enter") }

  // The first tile drops as far as the small stack's bracket, and the rest pile up on it.
  expect [5, 6, 9, 10].map(row => shows_rock(tab, 27, row)) == [false, true, true, false]
}

test "the shortcuts pick tools, undo and call the spring, but not behind a dialog" {
  tab = open_page()
  tab.press("5")
  expect tab.texts(css(".tool[aria-pressed=true]")) == ["Turf"]
  drag(tab, "Turf", (27, 0), (27, 0))
  tab.press("control+z")
  expect tab.is_enabled("Redo")
  tab.click("Field guide")
  tab.press("n")
  tab.click("Close")
  tab.press("n")
  expect tab.texts(css("h2")) == ["Year 9"]
}

fn hold(tab: BrowserTab, key: Str, repeats: Int) {
  tab.key_down(key)
  for _ in 0..repeats { tab.key_repeat(key) }

  tab.key_up(key)
}

test "holding P sets the years going, and spends only the first of them" {
  tab = open_page()
  hold(tab, "p", 9)
  expect tab.texts(css("h2")) == ["Year 9"]
  expect tab.attribute("Let years pass", "aria-pressed") == "true"
}

test "holding N passes one year, and another press passes the next" {
  set_time_limit(2m)
  tab = open_page()
  hold(tab, "n", 30)
  expect tab.texts(css("h2")) == ["Year 9"]
  tab.press("n")
  expect tab.texts(css("h2")) == ["Year 10"]
}

test "however a switch is worked from the keyboard, the key's repeats change nothing" {
  set_time_limit(2m)
  tab = open_page()
  switches = tab.texts(css("[aria-pressed]"))
  expect switches.has("Let years pass") and switches.has("Sound")
  for label in switches {
    tab.focus(label)
    for key in ["enter", "space"] { expect_idle_repeats(tab, key) }
  }

  for key in ["p", "1", "2", "3", "4", "5", "6"] { expect_idle_repeats(tab, key) }
}

fn expect_idle_repeats(tab: BrowserTab, key: Str) {
  year_and_switches = css("h2, [aria-pressed=true]")
  tab.key_down(key)
  pressed = tab.texts(year_and_switches)
  for _ in 0..2 {
    tab.key_repeat(key)
    expect tab.texts(year_and_switches) == pressed
  }

  tab.key_up(key)
}

test "whichever key is held, on whichever control, its repeats pass no year" {
  set_time_limit(3m)
  tab = open_skerry(frame_rate: 1)
  for control in tab.texts(css(".calendar button")) + [canvas] {
    tab.focus(control)
    for key in ["enter", "space"] { expect_idle_repeats(tab, key) }
  }

  for letter in "abcdefghijklmnopqrstuvwxyz".chars { expect_idle_repeats(tab, "{letter}") }
}

test "undo and redo go on while their keys are held" {
  set_time_limit(2m)
  tab = open_page()
  for row in 0..3 { drag(tab, "Rock", (0, row), (0, row)) }

  tab.key_down("control")
  hold(tab, "z", 2)
  expect tab.is_disabled("Undo")
  tab.key_down("shift")
  hold(tab, "z", 2)
  expect tab.is_disabled("Redo")
}

test "the sound is off at first, and can be turned on and off while the birds call" {
  tab = open_page()
  for is_on in [false, true, false, true] {
    expect tab.attribute("Sound", "aria-pressed") == "{is_on}"
    wait(1s)
    tab.click("Sound")
  }

  expect tab.browser_messages().is_empty()
}

test "pressing things at random breaks nothing" {
  set_time_limit(3m)
  tab = open_page(frame_rate: 1)
  tab.run_random_steps(60)
}

test "a postcard is a PNG that's named for the year" {
  tab = open_page()
  tab.click("Postcard")
  expect becomes_true(5s, () => tab.downloads().size == 1)
  card = tab.downloads()[0]
  expect card.name == "seabirds-year-8.png" and card.body[1..].starts_with("PNG")
}

test "the field guide explains families, heirs and looking back" {
  tab = open_page()
  tab.click("Field guide")
  expect tab.texts(css("dialog h3"))
    == ["The cliff", "The colony", "Families and neighborhoods", "Heirs", "Looking back", "Keys"]
}
