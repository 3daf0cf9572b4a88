// The spring that the page calls. The claims on `next_spring` are the colony's rules.
part of colony

import random
import ./fairness { gave_a_fair_turn, let_come_home }
import ./newcomers { settle_newcomers }
import ./recording { record_all }
import ./returning { is_in_book, lets_all_go_back, settle_returning }

pub const chance_of_a_storm = 0.2

// The birds come in, find their sites and raise their chicks.
pub fn Colony.next_spring(edit self, airways: Airways) {
  claim @year == old @year + 1

  // A returning pair keeps its old site if that site is still suitable.
  claim every _, pair in old @book.pairs {
    if pair.is_alive(@year)
        and (old @sites).nests.get(pair.id) is some(nest)
        and suits(airways, nest) {
      @sites.nests.get(pair.id) == nest
    }
  }

  // A waiting pair gets its old site back whenever that's suitable and free.
  claim every id, pair in old @book.pairs {
    if pair.is_alive(@year) {
      let_come_home(@sites, old @sites, old @book, airways, id, pair.species)
    }
  }

  claim every _, nest in @sites.nests { suits(airways, nest) and meets_needs(airways, nest) }

  // Newcomers choose the fitting space nearest their own kind, and so do displaced pairs.
  claim every id, pair in @book.pairs {
    if pair.is_alive(@year) {
      gave_a_fair_turn(@sites, old @book, airways, id, pair.species)
    }
  }

  // The book forgets just the lines that died out long ago, and gains only pairs that have a nest.
  claim every id, pair in old @book.pairs {
    @book.pairs.has(id)
      == (pair.last_year >= @year - years_remembered
        or any _, other in @book.pairs { other.parent == id })
  }

  claim every id, _ in @book.pairs { (old @book).pairs.has(id) or @sites.nests.has(id) }

  // No living pair waits while a space would fit it, or would but for this year's newcomers.
  claim every id, pair in @book.pairs {
    if pair.is_alive(@year) and not @sites.nests.has(id) {
      every space: Nest {
        if space.species == pair.species and suits(airways, space) {
          any other_id, nest in @sites.nests {
            (old @book).pairs.has(other_id) and nest.overlaps(space)
          }
        }
      }
    }
  }

  // A species is never missing from a cliff that has room for it.
  claim every space: Nest {
    if @sites.fits(airways, space.species, space) {
      any _, nest in @sites.nests { nest.species == space.species }
    }
  }

  @make_room_for_a_year()
  prove is_in_book(@sites, @book)

  @year += 1
  var rng = random.stream(@seed, @year)
  var census = Census { year: @year, is_stormy: rng.chance(chance_of_a_storm) }
  for _, pair in @book.pairs {
    if pair.last_year == @year - 1 { census.tally(pair.species).gone += 1 }
  }

  Arrivals { comers, sites } = give_out_sites(@sites, @book, airways, @year, edit rng)
  prove every id, nest in sites.nests {
    any it in comers { it.id == id and it.species == nest.species }
  }

  prove every it in comers { gave_a_fair_turn(sites, @book, airways, it.id, it.species) }

  prove every id, pair in @book.pairs {
    if pair.is_alive(@year) {
      any it in comers { it.id == id }
    }
  }

  record_all(edit @book, edit census, edit rng, airways, comers, sites)

  prove every id, pair in @book.pairs {
    if pair.is_alive(@year) {
      any it in comers { it.id == id }
    }
  }

  prove every id, pair in @book.pairs {
    not pair.is_alive(@year) or pair.is_at(sites.nests.get(id))
  }

  prove every id, nest in sites.nests {
    @book.pairs.get(id) is some(pair) and pair.species == nest.species and pair.is_alive(@year)
  }

  prove every id, pair in old @book.pairs { @book.pairs.get(id)?.last_year == pair.last_year }

  @sites = sites
  @book.forget_dead_ends(@year)
  @color_families()
  @censuses.push(census)
  @cliffs.push(airways.cliff)
}

// Every pair that wants a nest this year, in the order of arrival, and where they all end up.
data Arrivals { comers: List<Pair>, sites: Sites }

fn give_out_sites(
  earlier: Sites,
  book: RingBook,
  airways: Airways,
  year: Int,
  edit rng: random.Rng,
) -> Arrivals {
  proved require is_in_book(earlier, book)
  claim is_in_order_of_arrival(result.comers)
  claim every pair in result.comers {
    book.expects(pair)
      and pair.is_alive(year)
      and (book.pairs.has(pair.id) or pair.first_year == year)
  }

  claim every _, pair in book.pairs {
    if pair.is_alive(year) { result.comers.has(pair) }
  }

  claim every species: Species {
    any pair in result.comers { pair.species == species }
  }

  claim every id, nest in result.sites.nests {
    suits(airways, nest) and any it in result.comers { it.id == id and it.species == nest.species }
  }

  claim lets_all_go_back(result.sites, earlier, book, airways, year)
  claim every it in result.comers {
    gave_a_fair_turn(result.sites, book, airways, it.id, it.species)
  }

  returning = book.returning(year)
  var sites = settle_returning(earlier, book, airways, year)
  prove every id, nest in sites.nests {
    any it in returning { it.id == id and it.species == nest.species }
  }

  prove every it in returning {
    gave_a_fair_turn(sites, book, airways, it.id, it.species)
      and let_come_home(sites, earlier, book, airways, it.id, it.species)
  }

  spec settled = sites
  drawn = book.newcomers(year, edit rng)
  newcomers = settle_newcomers(edit sites, book, airways, drawn)
  prove every id, nest in sites.nests {
    settled.nests.get(id) == nest
      or any it in newcomers { it.id == id and it.species == nest.species }
  }

  prove every id, nest in settled.nests { sites.nests.get(id) == nest and suits(airways, nest) }
  prove every it in newcomers {
    book.could_enter(it) and it.first_year == year and it.is_alive(year)
  }

  prove every it in returning { gave_a_fair_turn(sites, book, airways, it.id, it.species) }

  prove every id, nest in sites.nests {
    (any it in returning { it.id == id and it.species == nest.species })
      or any it in newcomers { it.id == id and it.species == nest.species }
  }

  Arrivals { comers: returning + newcomers, sites }
}
