import json
import test_tabs { BrowserTab, css, wait }
import ./visitor { caption_at, counts, drag, open_page, open_skerry, point_to }

with test_tabs

const figures = css("h2, .nesting, .room, .offshore")

test "a new stack starts empty, and each species comes to what's built for it" {
  tab = open_skerry()
  expect tab.is_visible("Before the birds") and counts(tab) == ["0", "0", "0"]
  expect tab.texts(css(".room")) == ["Room for up to 18", "No room", "No room"]

  drag(tab, "Turf", (11, 2), (11, 2))
  drag(tab, "Rock", (12, 2), (12, 2))
  expect tab.texts(css(".room")) == ["Room for up to 12", "Room for up to 1", "Room for up to 1"]
  tab.click("Next spring")
  expect counts(tab) == ["3", "1", "1"]
    and tab.texts(css(".offshore")) == ["2 offshore", "2 offshore"]
  expect tab.texts(css(".diary p"))[0]
    .starts_with("5 pairs nested for the first time and 4 found no room.")
}

test "someone can back out of starting again, and can't undo into the old stack if they don't" {
  tab = open_page()
  drag(tab, "Rock", (27, 0), (27, 0))
  tab.click("New stack")
  tab.click("Keep my stack")
  expect tab.is_visible("Year 8") and tab.is_enabled("Undo")
  tab.click("New stack")
  tab.click("The Three Sisters")
  expect tab.is_visible("Before the birds") and tab.is_disabled("Undo")
}

test "the cliff and the colony outlast a reload" {
  tab = open_skerry()
  drag(tab, "Turf", (11, 2), (12, 2))
  tab.click("Next spring")
  tab.reload()
  wait(500ms)
  expect tab.is_visible("Year 1") and counts(tab) == ["3", "0", "3"]
  expect caption_at(tab, 11, 3) == "A grassy cap for puffins, with 6 of its 6 units taken."
}

// This joins the page to the claims, which are about `Colony.next_spring` on any cliff at all.
test "Next spring is one proved spring, on the cliff as it has just been built" {
  set_time_limit(2m)
  tab = open_skerry()
  tab.click("Next spring")
  var expected = json.decode<Colony>(tab.stored(:local, "colony") else panic("nothing was saved"))
  drag(tab, "Turf", (11, 2), (12, 2))
  tab.click("Next spring")

  turfed = Cliff.from_picture("...........\"\"\n...........######\n.........#########")
  expected.next_spring(Airways(turfed))
  expect expected.latest_census().of(:guillemot).moved > 0
  expect tab.stored(:local, "colony") == json.encode(expected)
}

test "two tabs share one stack, and neither can undo the other's work" {
  set_time_limit(2m)
  first = open_skerry()
  second = open_page()
  drag(first, "Turf", (11, 2), (12, 2))
  drag(second, "Rock", (13, 2), (13, 2))
  expect first.is_disabled("Undo") and second.is_enabled("Undo")
  first.click("Next spring")
  expect counts(second) == ["3", "1", "3"]
  second.click("Next spring")
  expect first.is_visible("Year 2")
}

fn is_letting_years_pass(tab: BrowserTab) -> Bool {
  tab.attribute("Let years pass", "aria-pressed") == "true"
}

test "starting a new stack stops the years in another tab" {
  set_time_limit(2m)
  first = open_page(frame_rate: 1)
  first.click("Let years pass")
  second = open_skerry(frame_rate: 1)
  wait(20s)
  for tab in [first, second] {
    expect tab.texts(css("h2")) == ["Before the birds"] and not is_letting_years_pass(tab)
  }
}

// A tab that's frozen misses another's write, and any tab hears of one a moment late.
test "a spring that was asked of one stack never falls on the next, heard of or not" {
  set_time_limit(6m)
  (control, is_heard) =
    each(("Let years pass", true), ("Let years pass", false), ("Next spring", false))
  years_played_there = each(0, 1)
  tab = open_skerry(frame_rate: 1)
  tab.click(control)

  var other = Colony(99)
  for _ in 0..years_played_there { other.next_spring(Airways(Stack.skerry.cliff())) }

  tab.store(:local, "colony", json.encode(other), is_heard: is_heard)
  if control == "Next spring" { tab.click(control) }
  wait(20s)
  expect tab.stored(:local, "colony") == json.encode(other) and not is_letting_years_pass(tab)

  tab.click(control)
  expect tab.texts(css("h2")) == ["Year {years_played_there + 1}"]
}

test "starting a new stack stops the years in its own tab" {
  tab = open_page(frame_rate: 1)
  tab.click("Let years pass")
  make_change(tab, :new_stack, 0)
  wait(11s)
  expect tab.texts(css("h2")) == ["Before the birds"] and not is_letting_years_pass(tab)
}

test "another tab's building and springs leave the years passing" {
  set_time_limit(2m)
  first = open_skerry()
  second = open_page()
  for tab in [first, second] { tab.set_frame_rate(1) }

  first.click("Let years pass")
  drag(second, "Turf", (11, 2), (12, 2))
  second.click("Next spring")
  wait(11s)
  expect second.texts(css("h2")) == ["Year 3"] and is_letting_years_pass(first)
}

test "a save in which two nests overlap is refused" {
  tab = open_skerry()
  tab.click("Next spring")
  saved = tab.stored(:local, "colony") else panic("nothing was saved")
  tab.store(:local, "colony", saved.replace(`"start":34`, `"start":33`))
  tab.reload()
  expect tab.is_visible("Before the birds")
}

test "a save whose ring book is wrong is refused, and is kept aside when the next spring is saved" {
  set_time_limit(2m)
  tab = open_skerry()
  tab.click("Next spring")
  saved = tab.stored(:local, "colony") else panic("nothing was saved")
  damaged = each(
    saved.replace(`"species":"guillemot","family"`, `"species":"puffin","family"`),
    saved.replace(`"next_id":`, `"next_id":-`),
    saved.replace(`"next_id":`, `"next_id":9000000000000000`),
  )
  tab.store(:local, "colony", damaged)
  tab.reload()
  expect tab.is_visible("Before the birds")
  tab.click("Next spring")
  expect tab.is_visible("Year 1") and tab.stored(:local, "colony.unread") == damaged
}

test "a skerry whose colony can't be read is kept, and a new colony begins on it" {
  set_time_limit(2m)
  tab = open_skerry()
  tab.click("Next spring")
  saved = tab.stored(:local, "colony") else panic("nothing was saved")
  damaged = saved[..saved.size / 2]
  tab.store(:local, "colony", damaged)
  tab.reload()
  expect tab.texts(css("h2")) == ["Before the birds"]
  expect counts(tab) == ["0", "0", "0"] and tab.count(css(".offshore")) == 0
  expect tab.texts(css(".room")) == ["Room for up to 18", "No room", "No room"]
  expect tab.has_text(css(".toast"), "Your saved colony couldn't be read, so a new one begins")
  tab.click("Next spring")
  expect tab.texts(css("h2")) == ["Year 1"] and counts(tab) == ["3", "0", "0"]
  expect tab.stored(:local, "colony.unread") == damaged
}

test "on any cliff, a refused colony gives way to one with no past" {
  set_time_limit(6m)
  is_first_visit = each(true, false)
  is_storage_full = each(true, false)
  (tab, stack) = if is_first_visit {
    (open_page(), Stack.arch)
  } else {
    (open_skerry(), Stack.skerry)
  }

  tab.click("Next spring")
  cliff_text = tab.stored(:local, "cliff")
  tab.store(:local, "colony", "\{}")
  tab.reload()
  expect tab.texts(css("h2")) == ["Before the birds"] and tab.count(css(".diary, .offshore")) == 0

  tab.set_storage_full(is_storage_full)
  tab.click("Next spring")
  expect tab.texts(css("h2")) == ["Year 1"]
  tab.set_storage_full(false)
  tab.click("Next spring")

  saved = json.decode<Colony>(tab.stored(:local, "colony") else panic("nothing was saved"))
  var expected = Colony(saved.seed)
  for _ in 0..2 { expected.next_spring(Airways(stack.cliff())) }

  expect saved == expected
  expect tab.stored(:local, "cliff") == cliff_text and tab.stored(:local, "colony.unread") == "\{}"
}

test "a tab that's open when the save is damaged keeps its own colony, and says so" {
  set_time_limit(2m)
  is_heard = each(true, false)
  tab = open_skerry()
  tab.click("Next spring")
  tab.store(:local, "colony", "\{}", is_heard: is_heard)
  if is_heard {
    expect tab.has_text(css(".toast"), "so this tab carries on with the one that it had.")
  }

  tab.click("Next spring")
  tab.reload()
  expect tab.texts(css("h2")) == ["Year 2"] and tab.stored(:local, "colony.unread") == "\{}"
}

test "a first visit's colony, which was never saved, carries on when a damaged save turns up" {
  tab = open_page()
  tab.store(:local, "colony", "damaged")
  expect tab.is_visible("Year 8")
  expect tab.has_text(css(".toast"), "so this tab carries on with the one that it had.")
}

test "a second damaged save is put aside next to the first" {
  set_time_limit(2m)
  tab = open_page()
  for damaged in ["first", "second"] {
    tab.store(:local, "colony", damaged)
    tab.reload()
    tab.click("Next spring")
  }

  expect tab.is_visible("Year 1")
  expect ["", ".2", ".3"].map(it => tab.stored(:local, "colony.unread{it}"))
    == ["first", "second", none]
}

test "someone whose cliff can't be read is told before a spring moves their birds" {
  tab = open_skerry()
  tab.click("Next spring")
  tab.store(:local, "cliff", `{"tiles":["rock"]}`)
  tab.reload()
  expect tab.has_text(css("body"), "Your saved cliff couldn't be read")
  expect tab.is_visible("Year 1")
}

test "a tab that still has its skerry isn't told that it has the Great Arch" {
  tab = open_skerry()
  tab.store(:local, "cliff", "\{}")
  expect tab.texts(css(".room")) == ["Room for up to 18", "No room", "No room"]
  expect tab.has_text(css(".toast"), "so this tab carries on with the one that it had.")
}

test "whichever save is refused, and whenever, the page says so and changes nothing unasked" {
  set_time_limit(6m)
  key = each("cliff", "colony")
  is_met_on_opening = each(true, false)
  tab = open_skerry(frame_rate: 1)
  tab.click("Let years pass")
  expect tab.count(css(".toast")) == 0

  shown = tab.texts(figures)
  whole = tab.stored(:local, key) else panic("nothing was saved")
  damaged = each(whole[..whole.size / 2], "\{}")
  tab.store(:local, key, damaged)
  saves = ["cliff", "colony"].map(it => tab.stored(:local, it))
  if is_met_on_opening { tab.reload() }
  wait(11s)
  expect tab.count(css(".toast")) == 1
    and tab.has_text(css(".toast"), "Your saved {key} couldn't be read")
  expect ["cliff", "colony"].map(it => tab.stored(:local, it)) == saves

  // The notice says truly whether the page still has what it showed.
  is_kept = tab.texts(figures) == shown
  expect is_kept == not is_met_on_opening and tab.has_text(css(".toast"), "carries on") == is_kept

  // The notice says that the old save is kept.
  drag(tab, "Turf", (27, 0), (27, 0))
  tab.click("Next spring")
  expect tab.stored(:local, "{key}.unread") == damaged
}

test "a shelf that's walled at both ends stays empty until a crack is cut up to it" {
  tab = open_skerry()
  for end in [11, 16] { drag(tab, "Rock", (end, 2), (end, 2)) }

  tab.click("Next spring")
  expect counts(tab)[0] == "0"
    and caption_at(tab, 13, 2).starts_with("This long shelf has no way in.")
  drag(tab, "Crack", (12, 0), (12, 1))
  tab.click("Next spring")
  expect counts(tab)[0] == "3"
}

test "the years pass by themselves until they're paused" {
  tab = open_skerry(frame_rate: 1)
  tab.click("Let years pass")
  expect tab.texts(css("h2")) == ["Year 1"]
  wait(11s)
  expect tab.texts(css("h2")) == ["Year 2"]
  tab.click("Let years pass")
  wait(11s)
  expect tab.texts(css("h2")) == ["Year 2"]
}

test "a year doesn't turn in the middle of a stroke, or while the tab is hidden" {
  tab = open_skerry(frame_rate: 1)
  tab.click("Let years pass")
  point_to(tab, 12, 1)
  tab.pointer_down()
  wait(12s)
  expect tab.texts(css("h2")) == ["Year 1"]
  tab.pointer_up()
  wait(2s)
  expect tab.texts(css("h2")) == ["Year 2"]
  tab.hide()
  wait(1m)
  expect tab.texts(css("h2")) == ["Year 2"]
}

test "the page goes on when the browser can't save" {
  tab = open_skerry()
  tab.set_storage_full(true)
  drag(tab, "Turf", (11, 2), (12, 2))
  tab.click("Next spring")
  expect counts(tab) == ["3", "0", "3"]
}

test "the years go on while saving fails, and a damaged save isn't thrown away to make room" {
  tab = open_skerry(frame_rate: 1)
  tab.store(:local, "colony", "damaged")
  tab.set_storage_full(true)
  tab.click("Let years pass")
  wait(20s)
  expect tab.texts(css("h2")) == ["Year 3"] and tab.stored(:local, "colony") == "damaged"
}

test "turf that was laid while the browser couldn't save is saved with the next spring" {
  tab = open_skerry()
  tab.set_storage_full(true)
  drag(tab, "Turf", (11, 2), (12, 2))
  tab.set_storage_full(false)
  tab.click("Next spring")
  tab.reload()
  expect counts(tab) == ["3", "0", "3"]
}

test "a save that's tried again doesn't erase what another tab has saved since" {
  set_time_limit(2m)
  first = open_skerry()
  second = open_page()
  first.set_storage_full(true)
  drag(first, "Turf", (11, 2), (12, 2))
  first.set_storage_full(false)
  drag(second, "Rock", (13, 2), (13, 2))
  first.click("Next spring")
  second.reload()
  expect second.is_visible("Year 1")
  expect caption_at(second, 13, 3) == "A tiny bracket for kittiwakes, with 0 of its 3 units taken."
}

type Change = build | undo | spring | new_stack

test "whatever couldn't be saved, the next change of any kind saves all that's shown" {
  set_time_limit(6m)
  unsaved = each(Change.build, Change.undo, Change.spring, Change.new_stack)
  later = each(Change.build, Change.spring, Change.new_stack)
  tab = open_skerry()
  make_change(tab, :build, 11)
  tab.set_storage_full(true)
  make_change(tab, unsaved, 12)
  tab.set_storage_full(false)
  make_change(tab, later, 13)

  shown = tab.texts(figures)
  tab.reload()
  expect tab.texts(figures) == shown
}

// Each of these changes the year, or the room that's left.
fn make_change(tab: BrowserTab, change: Change, column: Int) {
  match change {
    :build => drag(tab, "Turf", (column, 17), (column, 17))
    :undo => tab.click("Undo")
    :spring => tab.click("Next spring")
    :new_stack => {
      tab.click("New stack")
      tab.click("The Three Sisters")
    }
  }
}
