// Tracing families through the ring book.
import ./colony { Colony }
import ./nests { Species }
import ./pairs { Pair }
import ./ring_book { RingBook }

// The pair's parents, their parents and so on, back to the founders.
pub fn ancestors(book: RingBook, pair: Pair) -> List<Pair> {
  book.ancestor_ids(pair).map(id => book.pairs[id])
}

// The pair's great-grandparents and all their descendants. A whole family can get too deep to show.
pub fn close_kin(book: RingBook, pair: Pair) -> List<Pair> {
  line = [pair] + ancestors(book, pair)
  root = line[min(3, line.size - 1)].id
  var ids = Set.of([root])
  for id, other in book.pairs {
    if other.parent is some(parent) and ids.has(parent) { ids.add(id) }
  }

  book.pairs.values().filter(other => ids.has(other.id))
}

pub data Family { number: Int, species: Species, founder: Int, nests: Int = 0 }

// The families that have a living pair.
pub fn living_families(colony: Colony) -> List<Family> {
  var families = Map<Int, Family>(), living = Set<Int>()

  // A founder comes before its descendants in the book.
  for id, pair in colony.book.pairs {
    founded = Family { number: pair.family, species: pair.species, founder: id }
    edit family = families.get_or_insert(pair.family, founded)
    if colony.sites.nests.has(id) { family.nests += 1 }
    if pair.is_alive(colony.year) { living.add(pair.family) }
  }

  families.values().filter(family => living.has(family.number))
}
