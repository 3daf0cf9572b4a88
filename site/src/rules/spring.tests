// Replays the spring that the page calls, one pair at a time, by the README's words alone.
import json
import random
import ./approach { Airways }
import ./cliff { Cliff, Place, Tile }
import ./colony { Colony }
import ./nests { Nest, Species, suitable_nests, suits }
import ./pairs { Pair }
import ./saves { read_colony }

// Every kind of perch is here, and so few of each that birds soon have to compete.
const crowded = "_.__.\"\".._\n#___.##:::\n##########\n##########\n##########"

type Column = Int where 0 <= it < 10
type Level = Int where 2 <= it < 6
type Edits = List<(Column, Level, Tile)> where it.size <= 4
type Years = List<Edits> where it.size <= 12

test "every spring goes as the README says, however the cliff changes" (seed: u32, years: Years) {
  set_time_limit(2m)
  _ = replay_years(seed, [[], []] + years)
}

// Generated runs are short, so these see to it that the founders die and that pairs are displaced.
test "a long history goes as the README says, with moves, waits and refusals in it" {
  set_time_limit(2m)
  for seed in 0..4 {
    var rng = random.new(seed), years = List<Edits>()
    for _ in 0..30 {
      years.push([(rng.below(10), rng.between(3, 5), Tile.all[rng.below(Tile.all.size)])])
    }

    censuses = replay_years(u32(seed), years).censuses
    expect censuses.any(census => census.total(it => it.moved) > 0)
    expect censuses.any(census => census.total(it => it.waiting) > 0)
    expect censuses.any(census => census.total(it => it.turned_away) > 0)
    expect censuses.any(census => census.total(it => it.gone) > 0)
  }
}

// Edits at random seldom mend a site. Here each spring finds the first cliff with a few new flaws.
test "homecomings go as the README says, among moves and newcomers" {
  set_time_limit(2m)
  whole = Cliff.from_picture(crowded)
  var homecomings = 0
  for seed in 0..6 {
    var rng = random.new(seed), colony = Colony(u32(seed))
    for _ in 0..40 {
      var cliff = copy whole
      for _ in 0..rng.below(4) {
        cliff.lay(Place { column: rng.below(10), row: rng.between(3, 4) }, :rock)
      }

      before = copy colony
      replay_year(edit colony, Airways(cliff))
      homecomings += colony.sites.nests.count(
        (id, nest) => not before.sites.nests.has(id)
          and before.book.pairs.get(id)?.last_nest() == nest
      )
    }
  }

  expect homecomings > 100
}

const uneven = "_.__.._..._.\"\"\".___.__..._\n{"########################\n".repeat(2)}"

// The brackets are unevenly spaced, so an heir's site isn't always among the nearest.
test "heirs go as the README says, whether or not their sites are on offer" {
  set_time_limit(2m)
  var took_over = 0, went_elsewhere = 0
  for seed in 0..6 {
    var rng = random.new(seed), colony = Colony(u32(seed))
    for _ in 0..40 {
      var cliff = Cliff.from_picture(uneven)
      if rng.chance(0.3) { cliff.lay(Place { column: rng.below(24), row: 2 }, :air) }
      airways = Airways(cliff)
      replay_year(edit colony, airways)
      for _, pair in colony.book.pairs {
        parents = colony.book.parent_of(pair) else continue
        if pair.first_year != colony.year or parents.is_alive(colony.year) { continue }
        site = home_of(colony, parents) else panic("a chick's parents have nested")
        if colony.sites.nests[pair.id] == site { took_over += 1 }
        was_taken = colony.sites.nests.any((id, it) => id <= pair.id and share_a_unit(it, site))
        if suits(airways, site) and not was_taken { went_elsewhere += 1 }
      }
    }
  }

  expect took_over > 100 and went_elsewhere > 0
}

fn replay_years(seed: u32, years: [Edits]) -> Colony {
  var colony = Colony(seed), cliff = Cliff.from_picture(crowded)
  for edits in years {
    for (column, row, tile) in edits { cliff.lay(Place { column, row }, tile) }

    replay_year(edit colony, Airways(cliff))
  }

  colony
}

fn replay_year(edit colony: Colony, airways: Airways) {
  before = copy colony
  colony.next_spring(airways)
  replay_spring(airways, before, colony)
  expect_the_past_to_stand(before, colony)
  expect read_colony(json.encode(colony)) == colony
}

fn replay_spring(airways: Airways, before: Colony, after: Colony) {
  returning = before.book.pairs.values().filter(pair => pair.last_year >= after.year)
  arrived = after.book.pairs.values().filter(pair => not before.book.pairs.has(pair.id))
  expect arrived.all(pair => pair.first_year == after.year and after.sites.nests.has(pair.id))

  var present = before.sites.nests.filter(
    (id, nest) => suits(airways, nest) and returning.any(pair => pair.id == id)
  )

  // Homecomings come before every other choice, and the pair that arrived earliest is first.
  for pair in returning.sorted_by(it => it.first_year) {
    if before.sites.nests.has(pair.id) { continue }
    old_site = home_of(before, pair) else panic("a pair is in the book only once it has nested")
    if free_spaces(airways, pair.species, present.values()).has(old_site) {
      present[pair.id] = old_site
    }
  }

  expect after.latest_census().total(it => it.kept) == present.size

  for pair in returning {
    if present.has(pair.id) { continue }
    taken = present.values()
    spaces = free_spaces(airways, pair.species, taken)
    expect after.sites.nests.has(pair.id) == not spaces.is_empty()

    chosen = after.sites.nests.get(pair.id) else continue
    home = home_of(before, pair)
    expect spaces.has(chosen)
    expect rank(chosen, taken, home) == spaces.map(space => rank(space, taken, home)).min()
    present[pair.id] = chosen
  }

  replay_newcomers(airways, before, after, edit present)
  expect after.sites.nests == present
  for species in Species.all {
    if after.latest_census().of(species).turned_away > 0 {
      expect free_spaces(airways, species, present.values()).is_empty()
    }
  }
}

fn replay_newcomers(airways: Airways, before: Colony, after: Colony, edit present: Map<Int, Nest>) {
  // Who comes is drawn as the spring draws it, after the weather.
  var rng = random.stream(before.seed, after.year)
  _ = rng.chance(0.2)
  drawn = before.book.newcomers(after.year, edit rng)

  var arrived = after.book.pairs.values().filter(pair => not before.book.pairs.has(pair.id))
  for species in Species.all {
    var waiting = drawn.filter(pair => pair.species == species)
    while not waiting.is_empty() {
      taken = present.values()
      spaces = free_spaces(airways, species, taken)
      least = spaces.map(space => rank(space, taken, none).0).min() else break
      offered = spaces.filter(space => rank(space, taken, none).0 == least)
      neighbors = present
        .filter((_, nest) => nest.species == species)
        .map((id, nest) => (after.book.pairs[id].family, nest))

      var choices = List<(Int, Nest)>()
      for i in 0..waiting.size { choices.extend(offered.map(space => (i, space))) }

      (index, chosen) = choices.min_by(
        ((i, space)) => turn_rank(before, neighbors, waiting[i], space)
      ) else panic("there's a newcomer and a space")
      (due, came) = (waiting.remove(index), arrived.remove(0))
      expect (came.species, came.parent, came.last_year) == (species, due.parent, due.last_year)
      expect after.sites.nests.get(came.id) == chosen
      present[came.id] = chosen
    }

    expect after.latest_census().of(species).turned_away == waiting.size
  }

  expect arrived.is_empty()
}

// The least goes first. `neighbors` has each nest of the newcomer's species, with its family.
fn turn_rank(before: Colony, neighbors: [(Int, Nest)], pair: Pair, space: Nest) -> List<Int> {
  parent = pair.parent else {
    are_families_few = Set.of(neighbors.map(it => it.0)).size < 4
    return [if are_families_few { 0 } else { 2 }, -space.row, space.start]
  }

  home = home_of(before, before.book.pairs[parent]) else panic("a chick's parents have nested")
  is_heir = before.book.pairs[parent].last_year <= before.year
  if is_heir and space == home { return [-1, parent] }
  to_family = neighbors.filter(it => it.0 == pair.family).map(it => gap(it.1, space)).min()
  [1, to_family else gap(home, space), gap(home, space), -space.row, space.start, parent]
}

fn expect_the_past_to_stand(before: Colony, after: Colony) {
  for id, pair in after.book.pairs {
    was = before.book.pairs.get(id) else continue
    expect pair.stays.filter(stay => stay.year < after.year) == was.stays
    expect pair.chick_years.filter(year => year < after.year) == was.chick_years
  }
}

fn free_spaces(airways: Airways, species: Species, taken: [Nest]) -> List<Nest> {
  suitable_nests(airways, species).filter(space => not taken.any(it => share_a_unit(it, space)))
}

fn share_a_unit(a: Nest, b: Nest) -> Bool {
  a.row == b.row and max(a.start, b.start) < min(a.start + width(a), b.start + width(b))
}

fn width(nest: Nest) -> Int {
  match nest.species {
    :guillemot => 1
    :puffin => 2
    :kittiwake => 3
  }
}

// The last nest that the pair had before this spring.
fn home_of(before: Colony, pair: Pair) -> Nest? {
  before.book.pairs[pair.id].stays.last_where(stay => stay.nest is not none)?.nest
}

// Nearest its kind, then nearest home, and then the highest.
fn rank(space: Nest, taken: [Nest], home: Nest?) -> (Int, Int, Int) {
  kin = taken.filter(it => it.species == space.species)
  (kin.map(it => gap(it, space)).min() else 0, home.map(it => gap(it, space)) else 0, -space.row)
}

fn gap(a: Nest, b: Nest) -> Int { (a.start - b.start).pow(2) + 9 * (a.row - b.row).pow(2) }
