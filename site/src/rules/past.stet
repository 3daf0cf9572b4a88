// The years that the colony remembers, and looking back at one of them.
part of colony

// The earliest year to look back at. If there's none, it's next year.
pub fn Colony.first_kept_year(self) -> Int { @year + 1 - @cliffs.size }

// The diary and the kept cliffs both lose the year that the next spring puts out of reach.
fn Colony.make_room_for_a_year(edit self) {
  lost_year = @year + 1 - years_remembered
  @censuses.retain(census => census.year > lost_year)
  if @first_kept_year() == lost_year { _ = @cliffs.remove(0) }
}

// A year as it stood after its spring.
pub data Past { cliff: Cliff, colony: Colony }

// It's none if the year isn't kept, or if someone has edited the save into an impossible past.
pub fn Colony.look_back(self, year: Int) -> Past? {
  if not (@first_kept_year() <= year <= @year) { return none }
  book = try @book.as_of(year)
  prove every _, pair in book.pairs { pair.is_dated_by(year) } by {
    a_cut_is_dated(pair, @book, year, @year)
  }

  var sites = Sites()
  for id, pair in book.pairs {
    invariant every other, nest in sites.nests {
      not _rest.has(other)
        and book.pairs.get(other) is some(it)
        and it.species == nest.species
        and it.is_alive(year)
    }

    invariant every other, it in book.pairs {
      _rest.has(other) or not it.is_alive(year) or it.is_at(sites.nests.get(other))
    }

    prove pair.stays.last_where(stay => stay.year <= year) == pair.stays.last()
    if pair.is_alive(year) and pair.stays.is_empty() { return none }
    nest = pair.nest_in(year) else continue
    if nest.species != pair.species or not sites.is_free(nest) { return none }
    sites.settle(id, nest)
  }

  censuses = @censuses.filter(census => census.year <= year)
  Past {
    cliff: @cliffs[year - @first_kept_year()],
    colony: Colony { seed: @seed, year, sites, book, censuses, colors: @colors, cliffs: [] },
  }
}

proof fn a_cut_is_dated(pair: Pair, book: RingBook, year: Int, now: Int) {
  require is_cut_from(pair, book, year) and every _, it in book.pairs { it.is_dated_by(now) }
  claim pair.is_dated_by(year)

  whole = book.pairs[pair.id]
  prove every j in 0..whole.stays.size {
    every i in 0..j { whole.stays[i].year < whole.stays[j].year }
  }

  prove every j in 0..whole.chick_years.size {
    every i in 0..j { whole.chick_years[i] < whole.chick_years[j] }
  }
}
