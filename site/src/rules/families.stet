// Tracing families through the ring book.
import ./approach { Airways }
import ./colony { Colony }
import ./nests { Species, suits }
import ./pairs { Pair }
import ./ring_book { RingBook, ids_ascend }

// The pair's parents, their parents and so on, back to the founders.
pub fn ancestors(book: RingBook, pair: Pair) -> List<Pair> {
  spec is_in_book = book.pairs.get(pair.id) == pair
  claim terminates
  claim never panics
  claim if is_in_book {
    is_line_of(book, pair, result) and (result.last() else pair).parent is none
  }

  var line = List<Pair>(), next = pair.parent
  while next is some(id) and book.pairs.get(id) is some(ancestor) {
    invariant (line.last() else pair).parent == next
    invariant if is_in_book { is_line_of(book, pair, line) }
    decreases (next else -1) + 1

    line.push(ancestor)
    next = ancestor.parent
  }

  line
}

// Each of these is in the book, and is the parent of the one before, a generation further back.
spec fn is_line_of(book: RingBook, pair: Pair, line: [Pair]) -> Bool {
  every i, ancestor in line {
    book.pairs.get(ancestor.id) == ancestor
      and (if i == 0 { pair } else { line[i - 1] }).parent == ancestor.id
      and ancestor.family == pair.family
      and ancestor.species == pair.species
      and ancestor.generation == pair.generation - 1 - i
  }
}

// Each generation of a tree is indented further, and a phone has room for this many.
pub const generations_shown = 6

// A tree begins this many generations above its pair, at the great-grandparents.
const generations_above = 3

// The pair's great-grandparents and their descendants, for as many generations as a tree shows.
pub fn close_kin(book: RingBook, pair: Pair) -> List<Pair> {
  spec is_in_book = book.pairs.get(pair.id) == pair
  claim if is_in_book {
    every one in result {
      every other in result { one.generation - other.generation < generations_shown }
    }
  }

  // So a whole family can be walked, a step up or down at a time.
  claim if is_in_book {
    every id, other in book.pairs {
      if id == pair.id or id == pair.parent or other.parent == pair.id { result.has(other) }
    }
  }

  line = ancestors(book, pair)
  root = if line.is_empty() { pair } else { line[min(generations_above, line.size) - 1] }
  prove if is_in_book {
    book.pairs.get(root.id) == root and 0 <= pair.generation - root.generation <= generations_above
  }

  var ids = Set.of([root.id])
  proof ids_ascend(book)
  for id, other in book.pairs {
    invariant ids.has(root.id)
    invariant if is_in_book {
      every kin_id in ids {
        book.pairs.get(kin_id) is some(kin)
          and 0 <= kin.generation - root.generation < generations_shown
      }
    }

    // Parents come before their offspring in the book.
    invariant if is_in_book {
      every kin_id, kin in book.pairs {
        _rest.has(kin_id)
          or not (kin.parent is some(parent) and ids.has(parent))
          or kin.generation - root.generation >= generations_shown
          or ids.has(kin_id)
      }
    }

    is_too_deep = other.generation - root.generation >= generations_shown
    if other.parent is some(parent) and ids.has(parent) and not is_too_deep { ids.add(id) }
  }

  prove if is_in_book and line.size >= generations_above { ids.has(line[1].id) }
  prove if is_in_book and line.size >= 1 { ids.has(line[0].id) }
  prove if is_in_book { ids.has(pair.id) }
  close = book.pairs.values().filter(other => ids.has(other.id))
  prove every it in close { ids.has(it.id) and book.pairs.get(it.id) == it }
  prove if is_in_book {
    every it in close { 0 <= it.generation - root.generation < generations_shown }
  }

  prove every id, other in book.pairs {
    if ids.has(id) { close.has(other) }
  }

  close
}

// The ids of those among the kin whose offspring are in the book, but aren't among them.
pub fn with_hidden_offspring(book: RingBook, kin: [Pair]) -> Set<Int> {
  ids = Set.of(kin.map(it => it.id))
  var parents = Set<Int>()
  for id, other in book.pairs {
    if other.parent is some(parent) and ids.has(parent) and not ids.has(id) { parents.add(parent) }
  }

  parents
}

pub data Family { number: Int, species: Species, founder: Int, nests: Int = 0 }

// The families that have a living pair. A nest isn't counted while its site is spoiled.
pub fn living_families(colony: Colony, airways: Airways) -> List<Family> {
  claim every family in result { is_founded_so(colony.book, family) }
  claim every family in result {
    any _, pair in colony.book.pairs { pair.family == family.number and pair.is_alive(colony.year) }
  }

  claim every _, pair in colony.book.pairs {
    if pair.is_alive(colony.year) {
      any family in result { family.number == pair.family }
    }
  }

  var families = Map<Int, Family>(), living = Set<Int>()

  // A founder comes before its descendants in the book.
  proof ids_ascend(colony.book)
  for id, pair in colony.book.pairs {
    invariant every number, it in families {
      it.number == number and is_founded_so(colony.book, it)
    }

    invariant every number in living {
      any _, it in colony.book.pairs { it.family == number and it.is_alive(colony.year) }
    }

    invariant every other_id, other in colony.book.pairs {
      _rest.has(other_id)
        or (families.has(other.family)
          and (not other.is_alive(colony.year) or living.has(other.family)))
    }

    founded = Family { number: pair.family, species: pair.species, founder: id }
    edit family = families.get_or_insert(pair.family, founded)
    if colony.sites.nests.get(id) is some(nest) and suits(airways, nest) { family.nests += 1 }
    if pair.is_alive(colony.year) { living.add(pair.family) }
  }

  families.values().filter(family => living.has(family.number))
}

spec fn is_founded_so(book: RingBook, family: Family) -> Bool {
  book.pairs.get(family.founder) is some(founder)
    and founder.parent is none
    and founder.family == family.number
    and founder.species == family.species
}

// So the founders that a pair is traced to are those that the list of families names.
pub proof fn a_family_has_one_founder(book: RingBook, one: Pair, other: Pair) {
  require book.pairs.get(one.id) == one and book.pairs.get(other.id) == other
  require one.parent is none and other.parent is none and one.family == other.family
  claim one.id == other.id
}
