// The colony from one year to the next. The claims here are about the spring that the page calls.
import json { Json }
import random
import ./approach { Airways }
import ./census { Census }
import ./cliff { Cliff }
import ./fairness { gave_a_fair_turn, let_come_home }
import ./family_colors { FamilyColors, colors_for }
import ./nests { Nest, Species, meets_needs, suitable_nests, suits }
import ./newcomers { settle_newcomers }
import ./pairs { Pair }
import ./recording { record_all }
import ./returning { is_in_book, lets_all_go_back, settle_returning }
import ./ring_book { RingBook, is_cut_from, is_in_order_of_arrival, years_remembered }
import ./sites { Sites }

pub const chance_of_a_storm = 0.2

// The same seed and the same cliffs give the same history. Year 0 is before the first spring.
pub type Colony {
  pub readonly seed: u32,
  pub readonly year: Int,
  pub readonly sites: Sites,
  pub readonly book: RingBook,
  pub readonly censuses: List<Census>,
  pub readonly colors: FamilyColors = Map(),
  // The cliff as each of the latest springs found it, with this year's last.
  pub readonly cliffs: List<Cliff> = [],
}
  // Every nest belongs to a living pair of its species, and the book has each living pair at the
  // nest that's theirs, or at none. A saved colony that breaks one of these claims is refused.
  claim every id, nest in @sites.nests {
    @book.pairs.get(id) is some(pair) and pair.species == nest.species and pair.is_alive(@year)
  }
  claim every id, pair in @book.pairs {
    not pair.is_alive(@year) or pair.is_at(@sites.nests.get(id))
  }
  // Nothing is dated before the first spring, or in a year that hasn't come.
  claim @year >= 0 and every census in @censuses { 1 <= census.year <= @year }
  claim every _, pair in @book.pairs { pair.is_dated_by(@year) }
  claim @cliffs.size <= min(@year, years_remembered)
  claim every method { @book.follows(old @book) }

pub Colony is Json

pub fn Colony.new(seed: u32) -> Colony {
  Colony { seed, year: 0, sites: Sites(), book: RingBook(), censuses: [] }
}

pub fn Colony.latest_census(self) -> Census { @censuses.last() else Census { year: @year } }

pub fn Colony.color_families(edit self) { @colors = colors_for(@book, @colors) }

// A pair that's at its nest. `years` is how many springs it has been there, counting this one.
pub data Resident { key id: Int, nest: Nest, years: Int, has_chick: Bool, is_newcomer: Bool }

// Building can spoil a site in the middle of a year. Its pair is then off the cliff, but the site
// is still theirs if it's mended by the spring.
pub fn Colony.residents(self, airways: Airways) -> List<Resident> {
  claim every it in result {
    @sites.nests.get(it.id) == it.nest and suits(airways, it.nest)
  }

  claim every id, nest in @sites.nests {
    if suits(airways, nest) {
      any it in result { it.id == id }
    }
  }

  var found = List<Resident>()
  for id, nest in @sites.nests {
    if not suits(airways, nest) { continue }
    pair = @book.pairs.get(id) else never
    stay = pair.stays.last() else never
    found.push(Resident {
      id,
      nest,
      years: @year + 1 - stay.year,
      has_chick: pair.chick_years.has(@year),
      is_newcomer: pair.first_year == @year,
    })
  }

  found
}

// The pairs that found no room this spring, and those whose sites have been spoiled since.
pub fn Colony.offshore(self, airways: Airways, species: Species) -> Int {
  @latest_census().of(species).without_room()
    + @sites.nests.count((_, nest) => nest.species == species and not suits(airways, nest))
}

// How many more nests would fit if they were packed from the left. Birds may leave gaps.
pub fn Colony.room(self, airways: Airways, species: Species) -> Int {
  standing = @sites.without_spoiled(airways)
  var packed = List<Nest>()
  for space in suitable_nests(airways, species) {
    is_clear = not (packed.last() is some(last) and last.overlaps(space))
    if is_clear and standing.is_free(space) { packed.push(space) }
  }

  packed.size
}

// The earliest year to look back at. If there's none, it's next year.
pub fn Colony.first_kept_year(self) -> Int { @year + 1 - @cliffs.size }

// A year as it stood after its spring.
pub data Past { cliff: Cliff, colony: Colony }

// It's none if the year isn't kept, or if someone has edited the save into an impossible past.
pub fn Colony.look_back(self, year: Int) -> Past? {
  if not (@first_kept_year() <= year <= @year) { return none }
  book = try @book.as_of(year)
  prove every _, pair in book.pairs { pair.is_dated_by(year) } by {
    a_cut_is_dated(pair, @book, year, @year)
  }

  var sites = Sites()
  for id, pair in book.pairs {
    invariant every other, nest in sites.nests {
      not _rest.has(other)
        and book.pairs.get(other) is some(it)
        and it.species == nest.species
        and it.is_alive(year)
    }

    invariant every other, it in book.pairs {
      _rest.has(other) or not it.is_alive(year) or it.is_at(sites.nests.get(other))
    }

    prove pair.stays.last_where(stay => stay.year <= year) == pair.stays.last()
    if pair.is_alive(year) and pair.stays.is_empty() { return none }
    nest = pair.nest_in(year) else continue
    if nest.species != pair.species or not sites.is_free(nest) { return none }
    sites.settle(id, nest)
  }

  censuses = @censuses.filter(census => census.year <= year)
  Past {
    cliff: @cliffs[year - @first_kept_year()],
    colony: Colony { seed: @seed, year, sites, book, censuses, colors: @colors, cliffs: [] },
  }
}

proof fn a_cut_is_dated(pair: Pair, book: RingBook, year: Int, now: Int) {
  require is_cut_from(pair, book, year) and every _, it in book.pairs { it.is_dated_by(now) }
  claim pair.is_dated_by(year)

  whole = book.pairs[pair.id]
  prove every j in 0..whole.stays.size {
    every i in 0..j { whole.stays[i].year < whole.stays[j].year }
  }

  prove every j in 0..whole.chick_years.size {
    every i in 0..j { whole.chick_years[i] < whole.chick_years[j] }
  }
}

// The birds come in, find their sites and raise their chicks.
pub fn Colony.next_spring(edit self, airways: Airways) {
  claim @year == old @year + 1

  // A returning pair keeps its old site if that site is still suitable.
  claim every _, pair in old @book.pairs {
    if pair.is_alive(@year)
        and (old @sites).nests.get(pair.id) is some(nest)
        and suits(airways, nest) {
      @sites.nests.get(pair.id) == nest
    }
  }

  // A waiting pair gets its old site back whenever that's suitable and free.
  claim every id, pair in old @book.pairs {
    if pair.is_alive(@year) {
      let_come_home(@sites, old @sites, old @book, airways, id, pair.species)
    }
  }

  claim every _, nest in @sites.nests { suits(airways, nest) and meets_needs(airways, nest) }

  // Newcomers choose the fitting space nearest their own kind, and so do displaced pairs.
  claim every id, pair in @book.pairs {
    if pair.is_alive(@year) {
      gave_a_fair_turn(@sites, old @book, airways, id, pair.species)
    }
  }

  // The book forgets just the lines that died out long ago, and gains only pairs that have a nest.
  claim every id, pair in old @book.pairs {
    @book.pairs.has(id)
      == (pair.last_year >= @year - years_remembered
        or any _, other in @book.pairs { other.parent == id })
  }

  claim every id, _ in @book.pairs { (old @book).pairs.has(id) or @sites.nests.has(id) }

  // No living pair waits while a space would fit it, or would but for this year's newcomers.
  claim every id, pair in @book.pairs {
    if pair.is_alive(@year) and not @sites.nests.has(id) {
      every space: Nest {
        if space.species == pair.species and suits(airways, space) {
          any other_id, nest in @sites.nests {
            (old @book).pairs.has(other_id) and nest.overlaps(space)
          }
        }
      }
    }
  }

  // A species is never missing from a cliff that has room for it.
  claim every space: Nest {
    if @sites.fits(airways, space.species, space) {
      any _, nest in @sites.nests { nest.species == space.species }
    }
  }

  prove is_in_book(@sites, @book)

  @year += 1
  var rng = random.stream(@seed, @year)
  var census = Census { year: @year, is_stormy: rng.chance(chance_of_a_storm) }
  for _, pair in @book.pairs {
    if pair.last_year == @year - 1 { census.tally(pair.species).gone += 1 }
  }

  Arrivals { comers, sites } = give_out_sites(@sites, @book, airways, @year, edit rng)
  prove every id, nest in sites.nests {
    any it in comers { it.id == id and it.species == nest.species }
  }

  prove every it in comers { gave_a_fair_turn(sites, @book, airways, it.id, it.species) }

  prove every id, pair in @book.pairs {
    if pair.is_alive(@year) {
      any it in comers { it.id == id }
    }
  }

  record_all(edit @book, edit census, edit rng, airways, comers, sites)

  prove every id, pair in @book.pairs {
    if pair.is_alive(@year) {
      any it in comers { it.id == id }
    }
  }

  prove every id, pair in @book.pairs {
    not pair.is_alive(@year) or pair.is_at(sites.nests.get(id))
  }

  prove every id, nest in sites.nests {
    @book.pairs.get(id) is some(pair) and pair.species == nest.species and pair.is_alive(@year)
  }

  prove every id, pair in old @book.pairs { @book.pairs.get(id)?.last_year == pair.last_year }

  @sites = sites
  @book.forget_dead_ends(@year)
  @colors = colors_for(@book, @colors)
  @censuses.push(census)
  @censuses.retain(it => it.year > @year - years_remembered)
  keep_cliff(edit @cliffs, airways.cliff)
}

fn keep_cliff(edit cliffs: List<Cliff>, take cliff: Cliff) {
  cliffs.push(cliff)
  if cliffs.size > years_remembered { _ = cliffs.remove(0) }
}

// Every pair that wants a nest this year, in the order of arrival, and where they all end up.
data Arrivals { comers: List<Pair>, sites: Sites }

fn give_out_sites(
  earlier: Sites,
  book: RingBook,
  airways: Airways,
  year: Int,
  edit rng: random.Rng,
) -> Arrivals {
  proved require is_in_book(earlier, book)
  claim is_in_order_of_arrival(result.comers)
  claim every pair in result.comers {
    book.expects(pair)
      and pair.is_alive(year)
      and (book.pairs.has(pair.id) or pair.first_year == year)
  }

  claim every _, pair in book.pairs {
    if pair.is_alive(year) { result.comers.has(pair) }
  }

  claim every species: Species {
    any pair in result.comers { pair.species == species }
  }

  claim every id, nest in result.sites.nests {
    suits(airways, nest) and any it in result.comers { it.id == id and it.species == nest.species }
  }

  claim lets_all_go_back(result.sites, earlier, book, airways, year)
  claim every it in result.comers {
    gave_a_fair_turn(result.sites, book, airways, it.id, it.species)
  }

  returning = book.returning(year)
  var sites = settle_returning(earlier, book, airways, year)
  prove every id, nest in sites.nests {
    any it in returning { it.id == id and it.species == nest.species }
  }

  prove every it in returning {
    gave_a_fair_turn(sites, book, airways, it.id, it.species)
      and let_come_home(sites, earlier, book, airways, it.id, it.species)
  }

  spec settled = sites
  drawn = book.newcomers(year, edit rng)
  newcomers = settle_newcomers(edit sites, book, airways, drawn)
  prove every id, nest in sites.nests {
    settled.nests.get(id) == nest
      or any it in newcomers { it.id == id and it.species == nest.species }
  }

  prove every id, nest in settled.nests { sites.nests.get(id) == nest and suits(airways, nest) }
  prove every it in newcomers {
    book.could_enter(it) and it.first_year == year and it.is_alive(year)
  }

  prove every it in returning { gave_a_fair_turn(sites, book, airways, it.id, it.species) }

  prove every id, nest in sites.nests {
    (any it in returning { it.id == id and it.species == nest.species })
      or any it in newcomers { it.id == id and it.species == nest.species }
  }

  Arrivals { comers: returning + newcomers, sites }
}
