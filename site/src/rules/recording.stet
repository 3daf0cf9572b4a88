// Writing a year into the ring book and the census, once the sites have been given out.
import random { Rng }
import ./approach { Airways }
import ./census { Census, outcome }
import ./nests { Nest }
import ./pairs { Pair }
import ./perches { footing_at }
import ./ring_book { RingBook, is_in_order_of_arrival }
import ./sites { Sites }

// Writes down where each pair spends the summer, and whether it raises a chick.
pub fn record_all(
  edit book: RingBook,
  edit census: Census,
  edit rng: Rng,
  airways: Airways,
  comers: [Pair],
  sites: Sites,
) {
  proved require is_in_order_of_arrival(comers)
    and every pair in comers { is_due(book, pair, census.year) }
  proved require every _, pair in book.pairs { pair.is_dated_by(census.year) }
  claim census.year == old census.year
  claim is_recorded(old book, book, comers, sites)
  claim every _, pair in book.pairs { pair.is_dated_by(census.year) }

  for i, pair in comers {
    invariant every j in i..comers.size { is_due(book, comers[j], census.year) }
    invariant is_recorded(old book, book, comers[..i], sites)

    site = sites.nests.get(pair.id)
    has_chick =
      site is some(nest) and rng.chance(chance_of_a_chick(airways, nest, census.is_stormy))
    record(edit book, edit census, pair, site, has_chick)
  }
}

// The pair is alive this year, and nothing has been written down for it yet.
spec fn is_due(book: RingBook, pair: Pair, year: Int) -> Bool {
  book.expects(pair) and pair.is_alive(year) and match book.pairs.get(pair.id) {
    some(it) => it.is_dated_by(year - 1)
    none => pair.first_year == year and year >= 1
  }
}

// The book has lost nobody, and has gained just the comers that have a nest. It has each comer
// where the sites do.
spec fn is_recorded(earlier: RingBook, book: RingBook, comers: [Pair], sites: Sites) -> Bool {
  book.follows(earlier)
    and (every id, _ in earlier.pairs { book.pairs.has(id) })
    and (every id, _ in book.pairs { earlier.pairs.has(id) or sites.nests.has(id) })
    and (every pair in comers {
      if earlier.pairs.has(pair.id) or sites.nests.has(pair.id) {
        book.pairs.get(pair.id) is some(it)
          and it.has_the_life_of(pair)
          and it.is_at(sites.nests.get(pair.id))
      }
    })
}

fn record(edit book: RingBook, edit census: Census, pair: Pair, site: Nest?, has_chick: Bool) {
  proved require is_due(book, pair, census.year)
  proved require every _, it in book.pairs { it.is_dated_by(census.year) }
  claim every _, it in book.pairs { it.is_dated_by(census.year) }
  claim census.year == old census.year
  claim book.follows(old book) and book.next_id <= max(old book.next_id, pair.id + 1)
  claim book.pairs.has(pair.id) == ((old book).pairs.has(pair.id) or site is not none)
  claim if book.pairs.get(pair.id) is some(it) { it.has_the_life_of(pair) and it.is_at(site) }

  claim every id: Int {
    if id != pair.id {
      book.pairs.get(id)?.stays == (old book).pairs.get(id)?.stays
        and book.pairs.get(id)?.chick_years == (old book).pairs.get(id)?.chick_years
    }
  }

  how_it_went = outcome(not book.pairs.has(pair.id), pair.last_nest(), site)
  census.tally(pair.species).add(how_it_went)
  if how_it_went == :turned_away { return }

  if how_it_went == :arrived { book.enter(pair) }
  book.record_year(pair.id, census.year, site, has_chick)
  if has_chick { census.tally(pair.species).chicks += 1 }
}

// A gale sweeps the open ledges, but it can't get into a hollow or a burrow.
fn chance_of_a_chick(airways: Airways, nest: Nest, is_stormy: Bool) -> F64 {
  if is_stormy and footing_at(airways.cliff, nest.place()) == :stone { 0.15 } else { 0.8 }
}
