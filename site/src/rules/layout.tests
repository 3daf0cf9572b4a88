// The one way that tests lay out a colony by hand, and the perches that they put it on.
import json { Json }
import random
import ./census { Census }
import ./cliff { Cliff }
import ./colony { Colony, chance_of_a_storm }
import ./nests { Nest, Species }
import ./pairs { Pair }
import ./ring_book { RingBook }
import ./saves { read_colony }
import ./sites { Sites }

// Units 33 to 50 of row 4.
pub const shelf = "...........______\n{"...........######\n".repeat(4)}"

pub fn guillemot(start: Int, row: Int = 4) -> Nest { Nest { species: :guillemot, row, start } }

// Units 30 to 41 of row 9.
pub const cap = "..........\"\"\"\"\n{"..........####\n".repeat(8)}"

pub fn puffin(start: Int, row: Int = 9) -> Nest { Nest { species: :puffin, row, start } }

pub fn kittiwake(start: Int, row: Int = 2) -> Nest { Nest { species: :kittiwake, row, start } }

// No cliff of the tests reaches this row, so a pair that nested on it has to choose again.
pub const sky = 18

// A family is known by a letter. `founders` has the ids of those of each.
pub data Layout { book: RingBook = RingBook(), founders: Map<Char, Int> = Map() }

// Adds a pair that has been at this nest since its arrival, and returns its id. Unless they're
// given, its parents are its family's founders.
pub fn Layout.add(
  edit self,
  family: Char,
  nest: Nest,
  first_year: Int = 1,
  last_year: Int = 20,
  parent: Int? = none,
) -> Int {
  pair = Pair {
    ..@newcomer(nest.species, parent else @founders.get(family)),
    first_year,
    last_year,
  }

  if pair.parent is none { @founders[family] = pair.id }
  @book.enter(pair)
  @move(pair.id, first_year, nest)
  pair.id
}

// From this year on the pair is at this nest, or waits offshore.
pub fn Layout.move(edit self, id: Int, year: Int, nest: Nest?) {
  @book.record_year(id, year, nest, false)
}

// A chick of these parents, or strangers, in search of a first nest in year 10.
pub fn Layout.newcomer(self, species: Species, parent: Int?) -> Pair {
  var rng = random.new(0)
  @book.newcomer(species, parent.map(id => @book.pairs[id]), 10, edit rng)
}

// Guillemots from unit 33 on, with a family's letter for each, or a dot for a unit that's free.
pub fn shelf_of(letters: Str) -> Layout {
  var layout = Layout {}
  for i, letter in letters.bytes {
    if letter != '.' { _ = layout.add(Char(letter), guillemot(33 + i)) }
  }

  layout
}

pub fn Layout.sites_in(self, year: Int) -> Sites {
  var sites = Sites()
  for id, pair in @book.pairs {
    nest = pair.nest_in(year) else continue
    if not sites.is_free(nest) { panic("two pairs were laid out on one site") }
    sites.settle(id, nest)
  }

  sites
}

// Only its own module can build a Colony, so a layout becomes one by way of a save.
data Save {
  seed: u32,
  year: Int,
  sites: Sites,
  book: RingBook,
  censuses: List<Census> = [],
  cliffs: List<Cliff>,
}

Save is Json

// `cliffs` are those that it has kept for looking back, with this year's last.
pub fn Layout.colony_in(self, year: Int, seed: u32 = 1, cliffs: [Cliff] = []) -> Colony {
  save = Save { seed, year, sites: @sites_in(year), book: @book, cliffs }
  read_colony(json.encode(save)) else panic("the layout was refused")
}

// The colony in year 9, with a seed by which a chick of each of these pairs returns next spring,
// and so many pairs of strangers of their species.
pub fn Layout.expecting(self, parents: [Int], strangers: Int = 0, cliffs: [Cliff] = []) -> Colony {
  var layout = copy self
  for id in parents {
    layout.book.record_year(id, 8, @book.pairs[id].last_nest(), true)
  }

  species = @book.pairs[parents[0]].species
  for seed in 0..1000 {
    // A spring draws its weather first, and then its newcomers from the same stream.
    var rng = random.stream(u32(seed), 10)
    _ = rng.chance(chance_of_a_storm)
    drawn = layout.book.newcomers(10, edit rng).filter(pair => pair.species == species)
    if drawn.count(it => it.parent is none) == strangers
        and drawn.size == parents.size + strangers {
      return layout.colony_in(9, seed: u32(seed), cliffs: cliffs)
    }
  }

  panic("no seed brings those newcomers")
}
