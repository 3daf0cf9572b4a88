import ../rules/pairs { Stay }

test "a life is told in order, and its end isn't given away early" {
  nest = Nest { species: :puffin, row: 4, start: 7 }
  stays = [
    Stay { year: 2, nest },
    Stay { year: 4, nest: none },
    Stay { year: 5, nest: Nest { ..nest, row: 9 } },
  ]
  pair = Pair { id: 0, species: :puffin, family: 0, first_year: 2, last_year: 9, stays }
  expect life_story(RingBook(), pair, 10).map(it => "{it.year}: {it.text}") == [
    "2: Settled 4 tiles up and 3 across.",
    "4: Lost their site, and found no other.",
    "5: Moved to a site 9 tiles up and 3 across.",
    "10: Didn't return.",
  ]
  expect life_story(RingBook(), pair, 9).size == 3
  expect years(pair, 9) == "since 2" and years(pair, 10) == "2–9"
}

test "only a return to the last site is a homecoming" {
  first = Nest { species: :puffin, row: 4, start: 7 }
  second = Nest { ..first, row: 9 }
  nests: List<Nest?> = [first, none, first, second, none, first, second, none, second]
  stays = List.filled_by(nests.size, i => Stay { year: i + 1, nest: nests[i] })
  pair = Pair { id: 0, species: :puffin, family: 0, first_year: 1, last_year: 9, stays }
  homecomings =
    life_story(RingBook(), pair, 9).filter(it => it.text == "Came back to their old site.")
  expect homecomings.map(it => it.year) == [3, 9]

  for year in [1, 3, 4, 6, 7, 9] {
    expect status(Colony(1), Pair { ..pair, stays: stays[..year] }, 1) == match year {
      3 | 9 => "Back at their old site this spring."
      6 | 7 => "Back at a site that they've had before."
      else => "In their first spring at this site."
    }
  }
}

// Each spring's site is a unit that its nest starts at, so the first two overlap.
type Site = Int where 0 <= it < 3

test "whatever a pair's life has been, what its card says of its site is true" (
  springs: List<Site?>,
) {
  var pair = Pair { id: 0, species: :puffin, family: 0, first_year: 1, last_year: springs.size }
  for i, site in springs {
    pair.record_stay(i + 1, site.map(start => Nest { species: :puffin, row: 4, start }))
    if site is none { continue }
    before = springs[..i]
    running = i - (before.find_last_where(it => it != site) else -1)
    said = status(Colony(1), pair, running)
    expect (said == "In their first spring at this site.") == not before.has(site)
    expect (said == "At the same site for {running} springs running.") == (running > 1)

    is_back = running == 1 and before.has(site)
    was_their_last = before.last_where(it => it is not none) == some(site)
    expect (said == "Back at their old site this spring.") == (is_back and was_their_last)
    expect (said == "Back at a site that they've had before.") == (is_back and not was_their_last)
  }
}
