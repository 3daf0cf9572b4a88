import json
import test_tabs { BrowserTab, css, wait }
import ../rules/approach { Airways }
import ../rules/cliff { Cliff }
import ../rules/colony { Colony }
import ../rules/stacks { Stack }
import ../visitor { drag, open_page, open_skerry, point_to }

with test_tabs

fn is_letting_years_pass(tab: BrowserTab) -> Bool {
  tab.attribute("Let years pass", "aria-pressed") == "true"
}

test "the years go by" {
  tab = open_page()
  expect tab.is_visible("Year 8")
  tab.click("Next spring")
  expect tab.is_visible("Year 9")
}

// This joins the page to the claims, which are about `Colony.next_spring` on any cliff at all.
test "Next spring is one proved spring, on the cliff as it has just been built" {
  set_time_limit(2m)
  tab = open_skerry()
  tab.click("Next spring")
  var expected = json.decode<Colony>(tab.stored(:local, "colony") else panic("nothing was saved"))
  drag(tab, "Turf", (11, 2), (12, 2))
  tab.click("Next spring")

  turfed = Cliff.from_picture("...........\"\"\n...........######\n.........#########")
  expected.next_spring(Airways(turfed))
  expect expected.latest_census().of(:guillemot).moved > 0
  expect tab.stored(:local, "colony") == json.encode(expected)
}

test "the years pass by themselves until they're paused" {
  tab = open_skerry(frame_rate: 1)
  tab.click("Let years pass")
  expect tab.texts(css("h2")) == ["Year 1"]
  wait(11s)
  expect tab.texts(css("h2")) == ["Year 2"]
  tab.click("Let years pass")
  wait(11s)
  expect tab.texts(css("h2")) == ["Year 2"]
}

test "a year doesn't turn in the middle of a stroke, or while the tab is hidden" {
  tab = open_skerry(frame_rate: 1)
  tab.click("Let years pass")
  point_to(tab, 12, 1)
  tab.pointer_down()
  wait(12s)
  expect tab.texts(css("h2")) == ["Year 1"]
  tab.pointer_up()
  wait(2s)
  expect tab.texts(css("h2")) == ["Year 2"]
  tab.hide()
  wait(1m)
  expect tab.texts(css("h2")) == ["Year 2"]
}

test "starting a new stack stops the years in its own tab" {
  tab = open_page(frame_rate: 1)
  tab.click("Let years pass")
  tab.click("New stack")
  tab.click("The Three Sisters")
  wait(11s)
  expect tab.texts(css("h2")) == ["Before the birds"] and not is_letting_years_pass(tab)
}

test "starting a new stack stops the years in another tab" {
  set_time_limit(2m)
  first = open_page(frame_rate: 1)
  first.click("Let years pass")
  second = open_skerry(frame_rate: 1)
  wait(20s)
  for tab in [first, second] {
    expect tab.texts(css("h2")) == ["Before the birds"] and not is_letting_years_pass(tab)
  }
}

// A tab that's frozen misses another's write, and any tab hears of one a moment late.
test "a spring that was asked of one stack never falls on the next, heard of or not" {
  set_time_limit(6m)
  (control, is_heard) =
    each(("Let years pass", true), ("Let years pass", false), ("Next spring", false))
  years_played_there = each(0, 1)
  tab = open_skerry(frame_rate: 1)
  tab.click(control)

  var other = Colony(99)
  for _ in 0..years_played_there { other.next_spring(Airways(Stack.skerry.cliff())) }

  tab.store(:local, "colony", json.encode(other), is_heard: is_heard)
  if control == "Next spring" { tab.click(control) }
  wait(20s)
  expect tab.stored(:local, "colony") == json.encode(other) and not is_letting_years_pass(tab)

  tab.click(control)
  expect tab.texts(css("h2")) == ["Year {years_played_there + 1}"]
}

test "another tab's building and springs leave the years passing" {
  set_time_limit(2m)
  first = open_skerry()
  second = open_page()
  for tab in [first, second] { tab.set_frame_rate(1) }

  first.click("Let years pass")
  drag(second, "Turf", (11, 2), (12, 2))
  second.click("Next spring")
  wait(11s)
  expect second.texts(css("h2")) == ["Year 3"] and is_letting_years_pass(first)
}
