import json
import test_tabs { BrowserTab, css }
import ../rules/cliff { Cliff }
import ../rules/colony { Colony }
import ../rules/layout { Layout, cap, guillemot, puffin, shelf, shelf_of }
import ../visitor { canvas, drag, open_page, open_skerry, pixel_of, situation }

with test_tabs

fn heritage(tab: BrowserTab) -> List<Text> { tab.texts(css(".heritage")) }
fn life(tab: BrowserTab) -> List<Text> { tab.texts(css(".pair .diary p")) }

// In year 9, the pair on unit 34 is in its last spring. Its parents came as strangers.
fn with_a_third_generation_due() -> Colony {
  var layout = Layout {}
  for unit in [30, 32, 36, 38, 40] { _ = layout.add('A', puffin(unit)) }

  _ = layout.add('B', puffin(34), last_year: 4)
  parents = layout.add('B', puffin(34), first_year: 5, last_year: 9)
  layout.expecting([parents], strangers: 1, cliffs: [Cliff.from_picture(cap)])
}

test "a card counts the generations at a site, while its pair is on the cliff there" {
  set_time_limit(2m)
  tab = open_page(
    cliff: Cliff.from_picture(cap),
    colony: json.encode(with_a_third_generation_due()),
  )
  tab.click("Next spring")
  drag(tab, "Watch", (11, 9), (11, 9))
  three = "This site has been in the family for 3 generations."
  expect heritage(tab) == [three]
  expect life(tab) == ["Took over their parents' old site, 9 tiles up and 12 across."]

  drag(tab, "Chisel", (10, 8), (13, 8))
  expect heritage(tab).is_empty() and life(tab)[0].starts_with("Took over")
  tab.click("Undo")
  expect heritage(tab) == [three]

  tab.click(css(".origin button"))
  expect tab.is_visible("Last seen in year 9.") and heritage(tab).is_empty()
  tab.type("Look back", "9")
  expect heritage(tab) == ["This site has been in the family for 2 generations."]
}

test "a chick that lost its parents' site to a living pair has nothing of it on its card" {
  var layout = shelf_of("AAA.AAAAABBBBB.BBB")
  dead = layout.add('A', guillemot(36), last_year: 9)
  _ = layout.add('B', guillemot(36, row: 7))
  tab = open_page(cliff: Cliff.from_picture(shelf), colony: json.encode(layout.expecting([dead])))
  tab.click("Next spring")

  // Unit 47 is the last of its tile.
  (x, y) = pixel_of(tab, 15.33, 4.0)
  tab.click("Watch")
  tab.point_at(canvas, x, y)
  tab.pointer_down()
  tab.pointer_up()
  expect tab.is_visible("In their first spring at this site.")
  expect life(tab) == ["Settled 4 tiles up and 16 across."] and heritage(tab).is_empty()
}

test "a pair that moves back to an earlier site isn't in its first spring there" {
  set_time_limit(2m)
  tab = open_skerry()
  for _ in 0..3 { tab.click("Next spring") }

  tab.click("Families")
  tab.click("Foula")
  drag(tab, "Rock", (11, 2), (16, 2))
  tab.click("Next spring")
  expect tab.texts(css(".pair h3")) == ["Ailsa & Finlay"]
  expect situation(tab) == "In their first spring at this site."
  tab.click("Undo")
  tab.click("Next spring")
  expect situation(tab) == "Back at a site that they've had before."
  expect tab.texts(css(".pair .diary li")).last()
    == "Year 5 Moved to a site 2 tiles up and 12 across."
  tab.click("Next spring")
  expect situation(tab) == "At the same site for 2 springs running."
  tab.type("Look back", "5")
  expect situation(tab) == "Back at a site that they've had before."
}
