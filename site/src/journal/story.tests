import ../rules/pairs { Stay }

test "a life is told in order, and its end isn't given away early" {
  nest = Nest { species: :puffin, row: 4, start: 7 }
  stays = [
    Stay { year: 2, nest },
    Stay { year: 4, nest: none },
    Stay { year: 5, nest: Nest { ..nest, row: 9 } },
  ]
  pair = Pair { id: 0, species: :puffin, family: 0, first_year: 2, last_year: 9, stays }
  expect life_story(RingBook(), pair, 10).map(it => "{it.year}: {it.text}") == [
    "2: Settled 4 tiles up and 3 across.",
    "4: Lost their site, and found no other.",
    "5: Moved to a site 9 tiles up and 3 across.",
    "10: Didn't return.",
  ]
  expect life_story(RingBook(), pair, 9).size == 3
  expect years(pair, 9) == "since 2" and years(pair, 10) == "2–9"
}

test "only a return to the last site is a homecoming" {
  first = Nest { species: :puffin, row: 4, start: 7 }
  second = Nest { ..first, row: 9 }
  nests: List<Nest?> = [first, none, first, second, none, first, second, none, second]
  stays = List.filled_by(nests.size, i => Stay { year: i + 1, nest: nests[i] })
  pair = Pair { id: 0, species: :puffin, family: 0, first_year: 1, last_year: 9, stays }
  homecomings =
    life_story(RingBook(), pair, 9).filter(it => it.text == "Came back to their old site.")
  expect homecomings.map(it => it.year) == [3, 9]

  for year in [1, 3, 4, 6, 7, 9] {
    expect status(Colony(1), Pair { ..pair, stays: stays[..year] }, 1)
      == if year is 3 | 9 {
        "Back at their old site this spring."
      } else {
        "In their first spring at this site."
      }
  }
}
