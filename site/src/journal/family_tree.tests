import json
import test_tabs { BrowserTab, css }
import ../rules/colony { Colony }
import ../rules/families { ancestors }
import ../rules/layout { Layout, guillemot }
import ../rules/samples { first_colony_in }
import ../visitor { Hand, is_within, open_page }

with test_tabs

const tree = "Family tree"
const current_row = css(".tree-row.is-current")

// No name or years are clipped, in any row that's drawn.
fn is_readable(tab: BrowserTab) -> Bool {
  not tab.overflows_horizontally(css(".family-tree, .tree-row, .tree-text, .tree-text > *"))
}

// The keys go down the tree to the pair's row. Only the rows near the screen are drawn.
fn go_down_to(tab: BrowserTab, name: Str) {
  tab.focus(tree)
  loop {
    at = tab.texts(current_row)[0]
    if at.starts_with(name) { return }
    tab.press("down")
    expect tab.texts(current_row) != [at]
  }
}

test "an old family's tree can be read, from its founders down to generation 20 and back" {
  set_time_limit(5m)
  (width, height) = each((1280, 800), (360, 740))
  colony = first_colony_in(150)
  youngest = colony.book.pairs.values().last_where(it => pair_name(it.id) == "Oona & Percy")
    else panic("they're in the book")
  tab = open_page(width, height, frame_rate: 1, colony: json.encode(colony))
  tab.click("Families")
  tab.click("Foula")
  expect tab.texts(css(".pair h3")) == ["Ailsa & Finlay"]

  for elder in ancestors(colony.book, youngest).reversed()[1..] {
    go_down_to(tab, "{pair_name(elder.id)} {story.years(elder, 150)}")
    tab.click(css(".is-current[aria-expanded=false] .tree-arrow"))
    expect is_readable(tab)
  }

  go_down_to(tab, "Oona & Percy since 146")
  tab.click(current_row)
  expect tab.is_visible("Foula family, generation 20") and is_readable(tab)

  // The top row is the great-grandparents'.
  for generation in [17, 14, 11, 8, 5, 2, 1] {
    tab.press_in(tree, "home")
    tab.click(current_row)
    expect tab.is_visible("Foula family, generation {generation}") and is_readable(tab)
  }

  expect tab.texts(css(".pair h3")) == ["Ailsa & Finlay"]
}

// One line of 15 generations, of which only the last is living in this year.
fn long_line(year: Int) -> Colony {
  var layout = Layout {}, parent: Int? = none
  for first_year in year - 20..year - 6 {
    parent = layout.add(
      'A',
      guillemot(33),
      first_year: first_year,
      last_year: first_year + 5,
      parent: parent,
    )
  }

  _ = layout.add('A', guillemot(33), first_year: year, last_year: year, parent: parent)
  layout.colony_in(year)
}

test "however long the years are, every row of a tree is whole, all the way down" {
  set_time_limit(3m)
  year = each(3000, 1_000_000_000_000_000)
  (width, height, hand) = each((360, 740, Hand.finger), (1280, 800, Hand.mouse))
  tab = open_page(width, height, hand: hand, frame_rate: 1, colony: json.encode(long_line(year)))
  tab.click("Families")
  tab.click("Foula")
  for id in 1..=14 {
    tab.press_in(tree, "end")
    expect tab.texts(current_row)[0].starts_with(pair_name(id)) and is_readable(tab)
    rows = tab.bounding_boxes(css(".tree-row"))
    for i, words in tab.bounding_boxes(css(".tree-text")) { expect is_within(words, rows[i]) }

    tab.press("right")
  }
}

test "the deepest row leads on, however it's opened, and the way back up doesn't lead down again" {
  set_time_limit(3m)
  way = each("right", "enter", "click")
  tab = open_page(frame_rate: 1, colony: json.encode(long_line(30)))
  tab.click("Families")
  tab.click("Foula")
  for _ in 0..2 {
    expect tab.is_visible("Foula family, generation 1") and tab.count(css(".earlier")) == 0
    tab.press_in(tree, "home")
    while tab.count(css(".is-current[aria-level='6']")) == 0 { tab.press("right") }

    expect tab.texts(css(".is-current[aria-expanded=false]")) == ["Inga & Olaf 15–20"]
    if way == "click" { tab.click(current_row) } else { tab.press(way) }

    expect tab.is_visible("Foula family, generation 6")
    expect tab.texts(css(".tree-label"))[..5] == [2, 3, 4, 5, 6].map(pair_name)
    expect tab.texts(css(".earlier")) == ["The top pair are offspring of Morag & Angus."]
    tab.click(css(".earlier button"))
    expect tab.is_visible("Foula family, generation 2")
    tab.click(css(".tree-row[aria-level='1']"))
  }
}
