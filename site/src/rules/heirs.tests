// Whole springs of year 10, on colonies that the tests have laid out.
import ../journal/story
import ./approach { Airways }
import ./cliff { Cliff }
import ./colony { Colony }
import ./layout { Layout, cap, guillemot, puffin, shelf, shelf_of }

fn after_spring(take colony: Colony, picture: Str = shelf) -> Colony {
  colony.next_spring(Airways(Cliff.from_picture(picture)))
  colony
}

// The parents of each pair that has just arrived, and the unit that it took, in the order of
// arrival.
fn arrivals(colony: Colony) -> List<(Int?, Int)> {
  colony.book.pairs.values()
    .filter(pair => pair.first_year == 10)
    .map(pair => (pair.parent, Int(colony.sites.nests[pair.id].start)))
}

// How their stories begin.
fn beginnings(colony: Colony) -> List<Text> {
  newcomers = colony.book.pairs.values().filter(pair => pair.first_year == 10)
  newcomers.map(pair => story.life_story(colony.book, pair, 10)[0].text)
}

const took_over_36 = "Took over their parents' old site, 4 tiles up and 13 across."
const settled_on_47 = "Settled 4 tiles up and 16 across."

test "an heir goes before strangers, whether its parents died this spring or earlier" {
  var layout = shelf_of("AAA.AAAAABBBBBBBBB")
  dead = layout.add('A', guillemot(36), last_year: each(8, 9))
  colony = after_spring(layout.expecting([dead], strangers: 1))
  expect arrivals(colony) == [(dead, 36)] and beginnings(colony) == [took_over_36]
  tally = colony.latest_census().of(:guillemot)
  expect (tally.kept, tally.moved, tally.arrived, tally.turned_away) == (17, 0, 1, 1)
}

test "an heir goes before a chick whose family is nearer its site" {
  var layout = shelf_of("AAA.AAAAABBBBB.BBB")
  dead = layout.add('B', guillemot(36), last_year: 9)
  on_34 = 1
  colony = after_spring(layout.expecting([on_34, dead]))
  expect arrivals(colony) == [(dead, 36), (on_34, 47)]
  expect beginnings(colony) == [took_over_36, settled_on_47]
}

test "each heir takes its own site, and the one whose parents arrived first goes first" {
  var layout = shelf_of("AAA.AAAAABBBBB.BBB")
  on_47 = layout.add('B', guillemot(47), last_year: 9)
  on_36 = layout.add('A', guillemot(36), last_year: 9)
  expect arrivals(after_spring(layout.expecting([on_36, on_47]))) == [(on_47, 47), (on_36, 36)]
}

test "a pair that's displaced or waiting goes before an heir" {
  var layout = shelf_of("AAA.AAAAABBBBB.BBB")
  dead = layout.add('A', guillemot(36), last_year: 9)
  living = layout.add('B', guillemot(36, row: 7))
  if each(false, true) { layout.move(living, 9, none) }
  colony = after_spring(layout.expecting([dead]))
  expect colony.sites.nests[living] == guillemot(36) and arrivals(colony) == [(dead, 47)]
  expect beginnings(colony) == [settled_on_47]
}

test "a chick whose parents' site is gone is no heir" {
  var layout = shelf_of("AAA.AAAAABBBBBBBBB")
  dead = layout.add('A', guillemot(36, row: 7), last_year: 9)
  expect arrivals(after_spring(layout.expecting([dead], strangers: 1))) == [(none, 36)]
}

test "an heir is an ordinary chick once an earlier heir has taken any of its site" {
  var layout = Layout {}
  for unit in [30, 32, 37] { _ = layout.add('A', puffin(unit)) }

  first = layout.add('B', puffin(34), last_year: 8)
  second = layout.add('C', puffin(39), last_year: 9)
  layout.move(second, 9, puffin(35))
  expect arrivals(after_spring(layout.expecting([first, second]), cap))
    == [(first, 34), (second, 39)]
  expect arrivals(after_spring(layout.expecting([first, second], strangers: 1), cap))
    == [(first, 34), (none, 39)]
}

test "an heir's site doesn't draw it away from the spaces nearest its kind" {
  var layout = Layout {}
  _ = layout.add('A', guillemot(40))
  dead = layout.add('B', guillemot(50), last_year: 9)
  expect arrivals(after_spring(layout.expecting([dead], strangers: 1))) == [(none, 39), (dead, 41)]
}

test "an heir takes its site as soon as another's nest has made it one of the nearest" {
  var layout = Layout {}
  _ = layout.add('A', guillemot(40))
  far = layout.add('B', guillemot(42), last_year: 9)
  near = layout.add('C', guillemot(41), last_year: 9)
  expect arrivals(after_spring(layout.expecting([far, near], strangers: 1)))
    == [(near, 41), (far, 42), (none, 39)]
}

test "an heir that's the last of its kind may take its site anywhere" {
  var layout = Layout {}
  dead = layout.add('A', guillemot(45), last_year: 9)
  expect arrivals(after_spring(layout.expecting([dead], strangers: 3)))
    == [(dead, 45), (none, 44), (none, 43), (none, 42)]
}

test "a pair took over only if its first nest was its parents' last, and they had died by then" {
  var layout = Layout {}
  parents = layout.add('A', guillemot(33), last_year: 5)
  layout.move(parents, 3, guillemot(36))
  layout.move(parents, 5, none)
  while_they_waited = layout.add('A', guillemot(36), first_year: 5)
  on_their_first = layout.add('A', guillemot(33), first_year: 6)
  layout.move(on_their_first, 8, guillemot(36))
  unrelated = layout.add('B', guillemot(36), first_year: 6)
  heir = layout.add('A', guillemot(36), first_year: 6)
  layout.move(heir, 7, guillemot(47))
  layout.move(heir, 9, guillemot(36))

  for id in [parents, while_they_waited, on_their_first, unrelated] {
    expect site_taken_over(layout.book, layout.book.pairs[id]) is none
  }

  expect story.life_story(layout.book, layout.book.pairs[heir], 9).map(it => it.text) == [
    took_over_36,
    "Moved to a site 4 tiles up and 16 across.",
    "Moved to a site 4 tiles up and 13 across.",
  ]
}

// Each pair has died when the next comes, and is given by the units that it had in its three years.
fn generations_of_the_last(line: [[Int; 3]]) -> Int {
  var layout = Layout {}, parent: Int? = none
  for i, units in line {
    year = 3 * i + 1
    id = layout.add('A', guillemot(units[0]), first_year: year, last_year: year + 2, parent: parent)
    for later in 1..3 { layout.move(id, year + later, guillemot(units[later])) }

    parent = id
  }

  last = layout.book.pairs[line.size - 1]
  generations_at(layout.book, last, last.last_nest() else panic("it has nested"))
}

test "a site's generations go back for as long as each pair took over that same site" {
  stayed = [36, 36, 36]
  for count in 1..=5 {
    expect generations_of_the_last(List.filled(count, stayed)) == count
  }

  moved_in = [47, 47, 36]
  expect generations_of_the_last([[47, 47, 47], moved_in, stayed]) == 2
  expect generations_of_the_last([stayed, stayed, moved_in, stayed, stayed]) == 3
  expect generations_of_the_last([stayed, moved_in]) == 1
  expect generations_of_the_last([stayed, [36, 47, 47]]) == 1

  came_back = [36, 47, 36]
  expect generations_of_the_last([stayed, came_back, came_back]) == 3
}
