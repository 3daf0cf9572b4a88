import json
import test_tabs { BrowserTab, css, wait }
import ../visitor { caption_at, counts, drag, open_page, open_skerry }

with test_tabs

const figures = css("h2, .nesting, .room, .offshore")

test "the cliff and the colony outlast a reload" {
  tab = open_skerry()
  drag(tab, "Turf", (11, 2), (12, 2))
  tab.click("Next spring")
  tab.reload()
  wait(500ms)
  expect tab.is_visible("Year 1") and counts(tab) == ["3", "0", "3"]
  expect caption_at(tab, 11, 3) == "A grassy cap for puffins, with 6 of its 6 units taken."
}

test "a save in which two nests overlap is refused" {
  tab = open_skerry()
  tab.click("Next spring")
  saved = tab.stored(:local, "colony") else panic("nothing was saved")
  tab.store(:local, "colony", saved.replace(`"start":34`, `"start":33`))
  tab.reload()
  expect tab.is_visible("Before the birds")
}

test "a save whose ring book is wrong is refused, and is kept aside when the next spring is saved" {
  set_time_limit(2m)
  tab = open_skerry()
  tab.click("Next spring")
  saved = tab.stored(:local, "colony") else panic("nothing was saved")
  damaged = each(
    saved.replace(`"species":"guillemot","family"`, `"species":"puffin","family"`),
    saved.replace(`"next_id":`, `"next_id":-`),
    saved.replace(`"next_id":`, `"next_id":9000000000000000`),
  )
  tab.store(:local, "colony", damaged)
  tab.reload()
  expect tab.is_visible("Before the birds")
  tab.click("Next spring")
  expect tab.is_visible("Year 1") and tab.stored(:local, "colony.unread") == damaged
}

test "a skerry whose colony can't be read is kept, and a new colony begins on it" {
  set_time_limit(2m)
  tab = open_skerry()
  tab.click("Next spring")
  saved = tab.stored(:local, "colony") else panic("nothing was saved")
  damaged = saved[..saved.size / 2]
  tab.store(:local, "colony", damaged)
  tab.reload()
  expect tab.texts(css("h2")) == ["Before the birds"]
  expect counts(tab) == ["0", "0", "0"] and tab.count(css(".offshore")) == 0
  expect tab.texts(css(".room")) == ["Room for up to 18", "No room", "No room"]
  expect tab.has_text(css(".toast"), "Your saved colony couldn't be read, so a new one begins")
  tab.click("Next spring")
  expect tab.texts(css("h2")) == ["Year 1"] and counts(tab) == ["3", "0", "0"]
  expect tab.stored(:local, "colony.unread") == damaged
}

test "on any cliff, a refused colony gives way to one with no past" {
  set_time_limit(6m)
  is_first_visit = each(true, false)
  is_storage_full = each(true, false)
  (tab, stack) = if is_first_visit {
    (open_page(), Stack.arch)
  } else {
    (open_skerry(), Stack.skerry)
  }

  tab.click("Next spring")
  cliff_text = tab.stored(:local, "cliff")
  tab.store(:local, "colony", "\{}")
  tab.reload()
  expect tab.texts(css("h2")) == ["Before the birds"] and tab.count(css(".diary, .offshore")) == 0

  tab.set_storage_full(is_storage_full)
  tab.click("Next spring")
  expect tab.texts(css("h2")) == ["Year 1"]
  tab.set_storage_full(false)
  tab.click("Next spring")

  saved = json.decode<Colony>(tab.stored(:local, "colony") else panic("nothing was saved"))
  var expected = Colony(saved.seed)
  for _ in 0..2 { expected.next_spring(Airways(stack.cliff())) }

  expect saved == expected
  expect tab.stored(:local, "cliff") == cliff_text and tab.stored(:local, "colony.unread") == "\{}"
}

test "a tab that's open when the save is damaged keeps its own colony, and says so" {
  set_time_limit(2m)
  is_heard = each(true, false)
  tab = open_skerry()
  tab.click("Next spring")
  tab.store(:local, "colony", "\{}", is_heard: is_heard)
  if is_heard {
    expect tab.has_text(css(".toast"), "so this tab carries on with the one that it had.")
  }

  tab.click("Next spring")
  tab.reload()
  expect tab.texts(css("h2")) == ["Year 2"] and tab.stored(:local, "colony.unread") == "\{}"
}

test "a first visit's colony, which was never saved, carries on when a damaged save turns up" {
  tab = open_page()
  tab.store(:local, "colony", "damaged")
  expect tab.is_visible("Year 8")
  expect tab.has_text(css(".toast"), "so this tab carries on with the one that it had.")
}

test "a second damaged save is put aside next to the first" {
  set_time_limit(2m)
  tab = open_page()
  for damaged in ["first", "second"] {
    tab.store(:local, "colony", damaged)
    tab.reload()
    tab.click("Next spring")
  }

  expect tab.is_visible("Year 1")
  expect ["", ".2", ".3"].map(it => tab.stored(:local, "colony.unread{it}"))
    == ["first", "second", none]
}

test "someone whose cliff can't be read is told before a spring moves their birds" {
  tab = open_skerry()
  tab.click("Next spring")
  tab.store(:local, "cliff", `{"tiles":["rock"]}`)
  tab.reload()
  expect tab.has_text(css("body"), "Your saved cliff couldn't be read")
  expect tab.is_visible("Year 1")
}

test "a tab that still has its skerry isn't told that it has the Great Arch" {
  tab = open_skerry()
  tab.store(:local, "cliff", "\{}")
  expect tab.texts(css(".room")) == ["Room for up to 18", "No room", "No room"]
  expect tab.has_text(css(".toast"), "so this tab carries on with the one that it had.")
}

test "whichever save is refused, and whenever, the page says so and changes nothing unasked" {
  set_time_limit(6m)
  key = each("cliff", "colony")
  is_met_on_opening = each(true, false)
  tab = open_skerry(frame_rate: 1)
  tab.click("Let years pass")
  expect tab.count(css(".toast")) == 0

  shown = tab.texts(figures)
  whole = tab.stored(:local, key) else panic("nothing was saved")
  damaged = each(whole[..whole.size / 2], "\{}")
  tab.store(:local, key, damaged)
  saves = ["cliff", "colony"].map(it => tab.stored(:local, it))
  if is_met_on_opening { tab.reload() }
  wait(11s)
  expect tab.count(css(".toast")) == 1
    and tab.has_text(css(".toast"), "Your saved {key} couldn't be read")
  expect ["cliff", "colony"].map(it => tab.stored(:local, it)) == saves

  // The notice says truly whether the page still has what it showed.
  is_kept = tab.texts(figures) == shown
  expect is_kept == not is_met_on_opening and tab.has_text(css(".toast"), "carries on") == is_kept

  // The notice says that the old save is kept.
  drag(tab, "Turf", (27, 0), (27, 0))
  tab.click("Next spring")
  expect tab.stored(:local, "{key}.unread") == damaged
}

test "the page goes on when the browser can't save" {
  tab = open_skerry()
  tab.set_storage_full(true)
  drag(tab, "Turf", (11, 2), (12, 2))
  tab.click("Next spring")
  expect counts(tab) == ["3", "0", "3"]
}

test "the years go on while saving fails, and a damaged save isn't thrown away to make room" {
  tab = open_skerry(frame_rate: 1)
  tab.store(:local, "colony", "damaged")
  tab.set_storage_full(true)
  tab.click("Let years pass")
  wait(20s)
  expect tab.texts(css("h2")) == ["Year 3"] and tab.stored(:local, "colony") == "damaged"
}

test "turf that was laid while the browser couldn't save is saved with the next spring" {
  tab = open_skerry()
  tab.set_storage_full(true)
  drag(tab, "Turf", (11, 2), (12, 2))
  tab.set_storage_full(false)
  tab.click("Next spring")
  tab.reload()
  expect counts(tab) == ["3", "0", "3"]
}

test "a save that's tried again doesn't erase what another tab has saved since" {
  set_time_limit(2m)
  first = open_skerry()
  second = open_page()
  first.set_storage_full(true)
  drag(first, "Turf", (11, 2), (12, 2))
  first.set_storage_full(false)
  drag(second, "Rock", (13, 2), (13, 2))
  first.click("Next spring")
  second.reload()
  expect second.is_visible("Year 1")
  expect caption_at(second, 13, 3) == "A tiny bracket for kittiwakes, with 0 of its 3 units taken."
}

type Change = build | undo | spring | new_stack

test "whatever couldn't be saved, the next change of any kind saves all that's shown" {
  set_time_limit(6m)
  unsaved = each(Change.build, Change.undo, Change.spring, Change.new_stack)
  later = each(Change.build, Change.spring, Change.new_stack)
  tab = open_skerry()
  make_change(tab, :build, 11)
  tab.set_storage_full(true)
  make_change(tab, unsaved, 12)
  tab.set_storage_full(false)
  make_change(tab, later, 13)

  shown = tab.texts(figures)
  tab.reload()
  expect tab.texts(figures) == shown
}

// Each of these changes the year, or the room that's left.
fn make_change(tab: BrowserTab, change: Change, column: Int) {
  match change {
    :build => drag(tab, "Turf", (column, 17), (column, 17))
    :undo => tab.click("Undo")
    :spring => tab.click("Next spring")
    :new_stack => {
      tab.click("New stack")
      tab.click("The Three Sisters")
    }
  }
}
