import ./samples { dry, grown }

test "a pair is off the cliff while its site is spoiled" {
  colony = grown("_._", 2)
  expect colony.residents(dry("_._")).map(it => (it.nest.start, it.years)) == [(0, 2), (6, 2)]
  expect colony.residents(dry(".._")).map(it => it.nest.start) == [6]
}

test "a resident counts its years at this site, and has only this year's chick" {
  var colony = grown("___", 3)
  moved = dry("....______")
  for _ in 0..2 { colony.next_spring(moved) }

  residents = colony.residents(moved)
  for it in residents {
    first_year = colony.book.pairs[it.id].first_year
    expect (it.years, it.is_newcomer) == if first_year == 5 { (1, true) } else { (2, false) }
    expect it.has_chick == (colony.book.pairs[it.id].chick_years.last() == 5)
  }

  expect residents.any(it => it.is_newcomer) and residents.any(it => not it.has_chick)
}

test "those offshore are the waiting, the turned away and the spoiled of one species" {
  var colony = grown("_._.___", 1)
  colony.next_spring(dry("_...___"))
  kittiwakes = colony.latest_census().of(:kittiwake)
  expect kittiwakes.waiting == 1 and kittiwakes.nesting() == 1
  expect colony.offshore(dry("_...___"), :kittiwake) == 1 + kittiwakes.turned_away
  expect colony.offshore(dry(""), :kittiwake) == 2 + kittiwakes.turned_away
  expect colony.offshore(dry(""), :puffin) == 3
}

test "room is counted in whole nests, and a spoiled site takes none of it" {
  colony = grown("_", 1)
  expect colony.room(dry("__.\"\"\""), :kittiwake) == 1
    and colony.room(dry("__.\"\"\""), :puffin) == 4
  expect colony.room(dry("___"), :guillemot) == 9
}
