// The record of the pairs that have nested on the stack, and of who comes of age each year.
import json { Json }
import random { Rng }
import ./nests { Nest, Species }
import ./pairs { Pair }

// A chick spends this many years at sea before it comes back with a mate, if it does.
pub const years_at_sea = 2
const chance_of_coming_back = 0.7

const shortest_life = 7
const longest_life = 18

// A species that has no pairs here sends this many to look the stack over.
pub const prospectors = 3
const chance_of_a_stranger = 0.4

pub const years_remembered = 30

// A saved book that breaks one of these claims is refused.
pub type RingBook {
  pub readonly pairs: Map<Int, Pair>,
  pub readonly next_id: Int,
  pub readonly next_family: Int,
}
  // The counters are ahead of every number that's in use.
  claim 0 <= @next_family <= @next_id
  claim every id, pair in @pairs {
    pair.id == id and 0 <= id < @next_id and 0 <= pair.family < @next_family
  }
  // Each recruit was given a later id.
  claim every id, pair in @pairs { pair.recruits < @next_id - id }
  // The pairs are in the order of arrival, so parents come before their offspring.
  claim every i in 1..@pairs.size { @pairs.key_at(i - 1) < @pairs.key_at(i) }
  // No line is broken, and no two families share a number.
  claim every _, pair in @pairs { has_its_origin(@pairs, pair) }
  // allow(slow-guard): only a founder goes through the book, and few of them are remembered.
  claim every id, founder in @pairs {
    founder.parent is not none
      or every other_id, other in @pairs { other.family != founder.family or id <= other_id }
  }
  claim every method { @follows(old self) }

// Whoever was in the earlier book is still who they were, if they're still here. Anyone else has an
// id that was never given before, and if they're founders, a family that's new too.
pub spec fn RingBook.follows(self, earlier: RingBook) -> Bool {
  @next_id >= earlier.next_id and @next_family >= earlier.next_family and every id, pair in @pairs {
    match earlier.pairs.get(id) {
      some(was) => pair.is_same_pair(was)
      none =>
        id >= earlier.next_id and (pair.parent is not none or pair.family >= earlier.next_family)
    }
  }
}

// So no id is given twice, however many changes come between, and whoever has been forgotten.
pub proof fn following_is_transitive(first: RingBook, second: RingBook, third: RingBook) {
  require second.follows(first) and third.follows(second)
  claim third.follows(first)
}

spec fn has_its_origin(pairs: Map<Int, Pair>, pair: Pair) -> Bool {
  match pair.parent {
    some(id) => pairs.get(id) is some(parent) and pair.is_offspring_of(parent)
    none => pair.generation == 1
  }
}

pub RingBook is Json

pub fn RingBook.new() -> RingBook { RingBook { pairs: Map(), next_id: 0, next_family: 0 } }

pub fn RingBook.parent_of(self, pair: Pair) -> read Pair? { @pairs.get(try pair.parent) }

// The last nest of the pair with this id. A newcomer isn't in the book, and so has none.
pub fn RingBook.old_site(self, id: Int) -> Nest? { @pairs.get(id)?.last_nest() }

pub proof fn ids_ascend(book: RingBook) {
  claim every j in 0..book.pairs.size {
    every i in 0..j { book.pairs.key_at(i) < book.pairs.key_at(j) }
  }
}

pub spec fn is_in_order_of_arrival(pairs: [Pair]) -> Bool {
  every j in 0..pairs.size {
    every i in 0..j { pairs[i].id < pairs[j].id }
  }
}

// Either the pair is in the book, or it could be entered.
pub spec fn RingBook.expects(self, pair: Pair) -> Bool {
  match @pairs.get(pair.id) {
    some(it) => it.is_same_pair(pair)
    none => @could_enter(pair)
  }
}

pub spec fn RingBook.could_enter(self, pair: Pair) -> Bool {
  pair.id >= @next_id and has_its_origin(@pairs, pair) and pair.has_no_history()
}

// The pairs that come back this year, with the longest established first.
pub fn RingBook.returning(self, year: Int) -> List<Pair> {
  claim every _, pair in @pairs {
    if pair.is_alive(year) { result.has(pair) }
  }

  claim every pair in result { @pairs.get(pair.id) == pair and pair.is_alive(year) }
  claim is_in_order_of_arrival(result)

  proof ids_ascend(self)
  prove is_in_order_of_arrival(@pairs.values())
  @pairs.values().filter(pair => pair.is_alive(year))
}

// The pairs that look for their first nest this year. They aren't in the book until they find one.
pub fn RingBook.newcomers(self, year: Int, edit rng: Rng) -> List<Pair> {
  claim every pair in result {
    @could_enter(pair) and pair.first_year == year and pair.is_alive(year)
  }

  claim every species: Species {
    @has_living(species, year) or any pair in result { pair.species == species }
  }

  var found = List<Pair>()
  for _, pair in @pairs {
    if pair.chick_years.has(year - years_at_sea) and rng.chance(chance_of_coming_back) {
      found.push(@newcomer(pair.species, pair, year, edit rng))
    }
  }

  for species in Species.all {
    for _ in 0..@stranger_count(species, year, edit rng) {
      found.push(@newcomer(species, none, year, edit rng))
    }
  }

  found
}

// Its id is a stand-in, until its turn gives it a place in the order of arrival.
pub fn RingBook.newcomer(
  self,
  species: Species,
  parent: read Pair?,
  year: Int,
  edit rng: Rng,
) -> Pair {
  Pair {
    id: @next_id,
    species,
    family: parent?.family else @next_family,
    parent: parent?.id,
    generation: (parent?.generation else 0) + 1,
    first_year: year,
    last_year: year + rng.between(shortest_life, longest_life),
  }
}

fn RingBook.stranger_count(self, species: Species, year: Int, edit rng: Rng) -> Int {
  if not @has_living(species, year) { return prospectors }
  if rng.chance(chance_of_a_stranger) { 1 } else { 0 }
}

fn RingBook.has_living(self, species: Species, year: Int) -> Bool {
  @pairs.any((_, pair) => pair.species == species and pair.is_alive(year))
}

// Enters a newcomer that has found a nest. Strangers get a family of their own.
pub fn RingBook.enter(edit self, take pair: Pair) {
  proved require @could_enter(pair)

  if pair.parent is some(parent) {
    @pairs[parent].recruits += 1
  } else {
    pair.family = @next_family
    @next_family += 1
  }

  @next_id = pair.id + 1
  @pairs[pair.id] = pair
}

// Notes where a pair that's in the book spent this year, and whether it raised a chick.
pub fn RingBook.record_year(edit self, id: Int, year: Int, nest: Nest?, has_chick: Bool) {
  proved require @pairs.has(id)

  edit pair = @pairs[id]
  pair.record_stay(year, nest)
  if has_chick { pair.chick_years.push(year) }
}

// The book without all that happened after this year. The counters stay as they are. It's none if
// the entries contradict each other, as only a save that was edited by hand can.
pub fn RingBook.as_of(self, year: Int) -> RingBook? {
  claim if result is some(book) {
    every _, pair in book.pairs { is_cut_from(pair, self, year) }
  }

  proof ids_ascend(self)
  var pairs = Map<Int, Pair>()
  for i in 0..@pairs.size {
    invariant every j in 1..pairs.size { pairs.key_at(j - 1) < pairs.key_at(j) }
    invariant every j in i..@pairs.size {
      every id, _ in pairs { id < @pairs.key_at(j) }
    }

    invariant every id, it in pairs { it.id == id and is_cut_from(it, self, year) }
    invariant every _, it in pairs {
      if it.parent is some(parent) { pairs.has(parent) }
    }

    (id, pair) = (@pairs.key_at(i), @pairs.value_at(i))
    if pair.first_year <= year {
      if pair.parent is some(parent) and not pairs.has(parent) { return none }
      pairs[id] = Pair {
        ..pair,
        stays: pair.stays.filter(stay => stay.year <= year),
        chick_years: pair.chick_years.filter(it => it <= year),
      }
    } else if pair.parent is some(parent) and pairs.has(parent) {
      // Counting the earlier recruits instead would miss those that have been forgotten.
      pairs[parent].recruits = try Size.of(Int(pairs[parent].recruits) - 1)
    }
  }

  RingBook { pairs, next_id: @next_id, next_family: @next_family }
}

// The pair is one of the book's that had arrived by this year, with just its history until then.
pub spec fn is_cut_from(pair: Pair, book: RingBook, year: Int) -> Bool {
  book.pairs.get(pair.id) is some(whole)
    and pair.is_same_pair(whole)
    and pair.recruits <= whole.recruits
    and pair.first_year <= year
    and pair.stays == whole.stays.filter(stay => stay.year <= year)
    and pair.chick_years == whole.chick_years.filter(it => it <= year)
}

// Drops the lines that died out long ago, so that the book stays small enough to save. Whoever is
// still in it can be traced back to a founder.
pub fn RingBook.forget_dead_ends(edit self, year: Int) {
  // A pair stays, unchanged, exactly if it's remembered itself or one of its offspring stays.
  claim every id, pair in @pairs { (old @pairs).get(id) == pair }
  claim every id, pair in old @pairs {
    @pairs.has(id)
      == (pair.last_year >= year - years_remembered
        or any _, other in @pairs { other.parent == id })
  }

  proof ids_ascend(self)
  var kept = Set<Int>()
  for i in reverse 0..@pairs.size {
    invariant every j in i..@pairs.size {
      if @pairs.value_at(j).last_year >= year - years_remembered { kept.has(@pairs.key_at(j)) }
    }

    invariant every j in i..@pairs.size {
      if kept.has(@pairs.key_at(j)) and @pairs.value_at(j).parent is some(parent) {
        kept.has(parent)
      }
    }

    invariant every id, pair in @pairs {
      if kept.has(id) {
        pair.last_year >= year - years_remembered
          or any other_id, other in @pairs { kept.has(other_id) and other.parent == id }
      }
    }

    (id, pair) = (@pairs.key_at(i), @pairs.value_at(i))
    if not (kept.has(id) or pair.is_alive(year - years_remembered)) { continue }
    kept.add(id)
    if pair.parent is some(parent) { kept.add(parent) }
  }

  prove every id, pair in @pairs {
    if kept.has(id) and pair.parent is some(parent) { kept.has(parent) }
  }

  prove every id, pair in @pairs {
    if pair.last_year >= year - years_remembered { kept.has(id) }
  }

  @pairs.retain((id, _) => kept.has(id))
}
