// The record of the pairs that have nested on the stack, and of who comes of age each year.
import json { Json }
import random { Rng }
import ./nests { Species }
import ./pairs { Pair }

// A chick spends this many years at sea before it comes back with a mate, if it does.
pub const years_at_sea = 2
const chance_of_coming_back = 0.7

const shortest_life = 7
const longest_life = 18

// A species that has no pairs here sends this many to look the stack over.
pub const prospectors = 3
const chance_of_a_stranger = 0.4

pub const years_remembered = 30

// `pairs` is in the order of arrival.
pub type RingBook { pub pairs: Map<Int, Pair>, next_id: Int, next_family: Int }

pub RingBook is Json

pub fn RingBook.new() -> RingBook { RingBook { pairs: Map(), next_id: 0, next_family: 0 } }

pub fn RingBook.parent_of(self, pair: Pair) -> read Pair? { @pairs.get(try pair.parent) }

// The pairs that come back this year, with the longest established first.
pub fn RingBook.returning(self, year: Int) -> List<Pair> {
  claim every _, pair in @pairs {
    if pair.is_alive(year) { result.has(pair) }
  }

  @pairs.values().filter(pair => pair.is_alive(year))
}

// The pairs that look for their first nest this year. They aren't in the book until they find one.
pub fn RingBook.newcomers(self, year: Int, edit rng: Rng) -> List<Pair> {
  var origins = List<(Species, Pair?)>()
  for _, pair in @pairs {
    if pair.chick_years.has(year - years_at_sea) and rng.chance(chance_of_coming_back) {
      origins.push((pair.species, pair))
    }
  }

  for species in Species.all {
    for _ in 0..@stranger_count(species, year, edit rng) { origins.push((species, none)) }
  }

  // Otherwise the oldest families would take every space that comes free.
  rng.shuffle(edit origins)

  var found = List<Pair>()
  for i, (species, parent) in origins {
    found.push(Pair {
      id: @next_id + i,
      species,
      family: parent?.family else @next_family,
      parent: parent?.id,
      generation: (parent?.generation else 0) + 1,
      first_year: year,
      last_year: year + rng.between(shortest_life, longest_life),
    })
  }

  found
}

fn RingBook.stranger_count(self, species: Species, year: Int, edit rng: Rng) -> Int {
  is_here = @pairs.any((_, pair) => pair.species == species and pair.is_alive(year))
  if not is_here { prospectors } else if rng.chance(chance_of_a_stranger) { 1 } else { 0 }
}

// Enters a newcomer that has found a nest. Strangers get a family of their own.
pub fn RingBook.enter(edit self, take pair: Pair) {
  if pair.parent is some(parent) {
    @pairs[parent].recruits += 1
  } else {
    pair.family = @next_family
    @next_family += 1
  }

  @next_id = max(@next_id, pair.id + 1)
  @pairs[pair.id] = pair
}

// Nearest first. The walk ends, since a parent's id is always the smaller.
pub fn RingBook.ancestor_ids(self, pair: Pair) -> List<Int> {
  var ids = List<Int>(), next = pair.parent
  while next is some(id) and @pairs.get(id) is some(ancestor) {
    ids.push(id)
    next = ancestor.parent
  }

  ids
}

// Drops the lines that died out long ago, so that the book stays small enough to save. Whoever is
// still in it can be traced back to a founder.
pub fn RingBook.forget_dead_ends(edit self, year: Int) {
  var kept = Set<Int>()
  for i in reverse 0..@pairs.size {
    (id, pair) = (@pairs.key_at(i), @pairs.value_at(i))
    if not (kept.has(id) or pair.is_alive(year - years_remembered)) { continue }
    kept.add(id)
    if pair.parent is some(parent) { kept.add(parent) }
  }

  @pairs.retain((id, _) => kept.has(id))
}
