// A pair of birds, and its history on the stack.
import json { Json }
import ./nests { Nest, Species }

// From this year on, the pair was at this nest, or had none.
pub data Stay { year: Int, nest: Nest? }

// One bird of a pair hatched here and brought its mate from elsewhere, unless they're both
// strangers and so found a family. Each pair therefore has one parent at most, and a family is a
// tree.
pub data Pair {
  key id: Int,
  species: Species,
  family: Int,
  parent: Int? = none,
  generation: Int = 1,
  first_year: Int,
  last_year: Int,  // This is drawn when the pair arrives, and isn't shown until it has passed.
  stays: List<Stay> = [],
  chick_years: List<Int> = [],
  // Chicks that came back and nested, even those that the book has since forgotten.
  recruits: Size = 0,
} where (parent else -1) < id

pub Pair is Json

pub fn Pair.is_alive(self, year: Int) -> Bool { year <= @last_year }

// All that can change about a pair is what happens to it.
pub spec fn Pair.is_same_pair(self, other: Pair) -> Bool {
  @has_the_life_of(other) and @family == other.family
}

// This leaves out the family, which strangers are given only once they have a nest.
pub spec fn Pair.has_the_life_of(self, other: Pair) -> Bool {
  @id == other.id
    and @species == other.species
    and @parent == other.parent
    and @generation == other.generation
    and @first_year == other.first_year
    and @last_year == other.last_year
}

// The two differ in nothing but their ids.
pub spec fn Pair.is_renumbered(self, other: Pair) -> Bool {
  (@species, @family, @parent, @generation)
      == (other.species, other.family, other.parent, other.generation)
    and (@first_year, @last_year, @recruits) == (other.first_year, other.last_year, other.recruits)
    and @stays == other.stays
    and @chick_years == other.chick_years
}

pub spec fn Pair.is_at(self, nest: Nest?) -> Bool {
  @stays.last() is some(stay) and stay.nest == nest
}

pub spec fn Pair.has_no_history(self) -> Bool {
  @stays.is_empty() and @chick_years.is_empty() and @recruits == 0
}

// All that has happened to the pair lies between its arrival and this year, in order. So it has
// raised at most one chick a year.
pub spec fn Pair.is_dated_by(self, year: Int) -> Bool {
  1 <= @first_year <= min(year, @last_year)
    and (every stay in @stays { @first_year <= stay.year <= min(year, @last_year) })
    and (every it in @chick_years { @first_year <= it <= min(year, @last_year) })
    and (every i in 1..@stays.size { @stays[i - 1].year < @stays[i].year })
    and (every i in 1..@chick_years.size { @chick_years[i - 1] < @chick_years[i] })
}

pub spec fn Pair.is_offspring_of(self, parent: Pair) -> Bool {
  @parent == parent.id
    and @species == parent.species
    and @family == parent.family
    and @generation == parent.generation + 1
}

// The nest that the pair had most recently, even if it has lost it since.
pub fn Pair.last_nest(self) -> Nest? { @stays.filter_map(stay => stay.nest).last() }

// Where the pair nested in this year, if it had come by then and hadn't yet gone.
pub fn Pair.nest_in(self, year: Int) -> Nest? {
  if @is_alive(year) { @stays.last_where(stay => stay.year <= year)?.nest } else { none }
}

pub fn Pair.record_stay(edit self, year: Int, nest: Nest?) {
  if @stays.last() is some(stay) and stay.nest == nest { return }
  @stays.push(Stay { year, nest })
}
