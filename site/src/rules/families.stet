// Tracing families through the ring book.
import ./colony { Colony }
import ./nests { Species }
import ./pairs { Pair }
import ./ring_book { RingBook }

// The pair's parents, their parents and so on, back to the founders.
pub fn ancestors(book: RingBook, pair: Pair) -> List<Pair> {
  book.ancestor_ids(pair).map(id => book.pairs[id])
}

// The pairs that this one's chicks have formed, oldest first.
pub fn offspring(book: RingBook, pair: Pair) -> List<Pair> {
  book.pairs.values().filter(other => other.parent == pair.id)
}

pub fn members(book: RingBook, family: Int) -> List<Pair> {
  book.pairs.values().filter(pair => pair.family == family)
}

pub data Family {
  key number: Int,
  species: Species,
  founder: Int,
  founded: Int,
  nests: Int = 0,
  generations: Int = 1,
}

// The families that have a living pair, with the most nests first.
pub fn living_families(colony: Colony) -> List<Family> {
  var families = Map<Int, Family>(), living = Set<Int>()

  // A founder comes before its descendants in the book.
  for id, pair in colony.book.pairs {
    founded = Family {
      number: pair.family,
      species: pair.species,
      founder: id,
      founded: pair.first_year,
    }

    edit family = families.get_or_insert(pair.family, founded)
    family.generations = max(family.generations, pair.generation)
    if colony.sites.nests.has(id) { family.nests += 1 }
    if pair.is_alive(colony.year) { living.add(pair.family) }
  }

  families.values().filter(family => living.has(family.number)).sorted_by(family => -family.nests)
}
