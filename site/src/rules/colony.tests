// What a colony does over the years, in chosen cases. spring.tests replays springs with a slow
// model.
import ./cliff { Cliff, Place, Tile }
import ./samples { dry, first_colony_in, grown, mixed }
import ./stacks { Stack }

test "three pairs of each species come in the first spring, and those with no room go away" {
  colony = grown("_.___", 1)
  census = colony.latest_census()
  expect Species.all.map(it => census.of(it).arrived) == [3, 1, 0]
  expect Species.all.map(it => census.of(it).turned_away) == [0, 2, 3]
  expect colony.book.pairs.values().map(pair => pair.family) == [0, 1, 2, 3]
}

test "pairs whose ledge has gone wait offshore, and settle when there's a new one" {
  var colony = grown("___", 1)
  colony.next_spring(dry(""))
  expect colony.latest_census().of(:guillemot).waiting == 3 and colony.sites.nests.is_empty()
  expect colony.latest_census().of(:guillemot).chicks == 0
  colony.next_spring(dry("....___"))
  expect colony.latest_census().of(:guillemot).moved == 3

  stays = colony.book.pairs.value_at(0).stays
  expect stays.map(stay => (stay.year, stay.nest?.start)) == [(1, 0), (2, none), (3, 12)]
}

// The colony of a first visit in year 10, and after the gully has been blocked for some springs.
fn with_the_gully_blocked(springs: Int) -> (Colony, Colony) {
  var colony = first_colony_in(10), cliff = Stack.arch.cliff()
  in_year_10 = copy colony
  cliff.lay(Place { column: 11, row: 4 }, :rock)
  for _ in 0..springs { colony.next_spring(Airways(cliff)) }

  (in_year_10, colony)
}

fn waiting_pairs(colony: Colony) -> List<Int> {
  colony.book.returning(colony.year).map(it => it.id).filter(id => not colony.sites.nests.has(id))
}

test "all that waited while the gully was blocked come home, and count their springs afresh" {
  (in_year_10, blocked) = with_the_gully_blocked(1)
  expect Species.all.map(it => blocked.latest_census().of(it).waiting) == [6, 1, 0]

  arch = Airways(Stack.arch.cliff())
  var colony = copy blocked
  colony.next_spring(arch)
  waited = waiting_pairs(blocked)
  expect waited.all(id => colony.sites.nests.get(id) == in_year_10.sites.nests[id])
  expect colony.residents(arch).count(it => waited.has(it.id) and it.years == 1) == 7
  census = colony.latest_census()
  expect (census.total(it => it.kept), census.total(it => it.moved)) == (92, 0)
}

test "a pair that has nested elsewhere since its wait keeps the new site" {
  (in_year_10, blocked) = with_the_gully_blocked(3)
  waited = waiting_pairs(with_the_gully_blocked(1).1)
  expect waited.size == 7 and waited.count(id => blocked.sites.nests.has(id)) == 2

  var colony = copy blocked
  colony.next_spring(Airways(Stack.arch.cliff()))
  for id in waited {
    expect colony.sites.nests[id] == (blocked.sites.nests.get(id) else in_year_10.sites.nests[id])
  }
}

test "the colony fills its stack, and outlives its founders" {
  colony = grown(mixed, 30)
  census = colony.latest_census()
  expect Species.all.map(it => census.of(it).nesting()) == [18, 3, 4]
  expect colony.book.returning(30).all(pair => pair.first_year > 1)
}

test "a gale costs chicks on open ledges, and not in hollows or burrows" {
  expect percent_fledged_in_gales("______", :guillemot) < 30
  expect percent_fledged_in_gales("::::::\n######", :guillemot) > 65
  expect percent_fledged_in_gales("\"".repeat(12), :puffin) > 65
}

fn percent_fledged_in_gales(picture: Str, species: Species) -> Int {
  gales = grown(picture, 40).censuses.filter(census => census.is_stormy).map(it => it.of(species))
  100 * gales.sum(it => it.chicks) / gales.sum(it => it.nesting())
}

// The pairs of forty years on a shelf that has room for many.
fn many_pairs() -> List<Pair> { grown("_".repeat(20), 40).book.pairs.values() }

test "a pair comes for 8 to 19 springs" {
  springs = Set.of(many_pairs().map(pair => pair.last_year - pair.first_year + 1))
  expect springs == Set.of(List.filled_by(12, i => 8 + i))
}

test "a chick can come back after its parents have gone, and strangers go on coming" {
  pairs = many_pairs()
  expect pairs.any(pair => pairs.any(it => it.id == pair.parent and it.last_year < pair.first_year))
  expect pairs.any(pair => pair.parent is none and pair.first_year > 1)
}

test "the oldest pairs' chicks don't always get the first choice" {
  chicks = many_pairs().filter(pair => pair.parent is not none)
  expect chicks.any(
    pair => chicks.any(
      it => it.first_year == pair.first_year
        and it.id > pair.id
        and (it.parent else 0) < (pair.parent else 0)
    )
  )
}

type Near = Int where 0 <= it < 10
type Step = spring | lay(Near, Bool, Tile)

test "the book, the sites and the census agree, however the cliff changes" (
  seed: u32,
  steps: List<Step>,
) {
  set_time_limit(2m)
  var colony = grown(mixed, 3, seed), cliff = Cliff.from_picture("{mixed}\n##########\n##########")
  for step in steps {
    match step {
      :lay(column, is_high, tile) =>
        cliff.lay(Place { column, row: if is_high { 3 } else { 2 } }, tile)
      :spring => {
        before = copy colony
        colony.next_spring(Airways(cliff))
        expect_agreement(before, colony)
      }
    }
  }
}

fn expect_agreement(before: Colony, colony: Colony) {
  for id, nest in colony.sites.nests {
    pair = colony.book.pairs[id]
    expect pair.id == id and pair.species == nest.species and pair.is_alive(colony.year)
    expect pair.stays.last()?.nest == nest
    expect pair.recruits == colony.book.pairs.count((_, other) => other.parent == id)
    if pair.parent is some(parent_id) {
      parent = colony.book.pairs[parent_id]
      expect parent.species == pair.species and parent.family == pair.family
      expect parent.generation + 1 == pair.generation
        and parent.chick_years.has(pair.first_year - 2)
    }
  }

  for id, pair in colony.book.pairs {
    if pair.chick_years.has(colony.year) { expect colony.sites.nests.has(id) }
  }

  for species in Species.all {
    (was, now) = (before.latest_census().of(species), colony.latest_census().of(species))
    expect now.nesting() == colony.sites.nests.count((_, nest) => nest.species == species)
    expect now.kept == colony.sites.nests.count(
      (id, nest) => nest.species == species and before.book.pairs.get(id)?.last_nest() == nest
    )
    expect was.nesting() + was.waiting == now.kept + now.moved + now.waiting + now.gone
    expect now.chicks == colony.book.pairs.count(
      (_, pair) => pair.species == species and pair.chick_years.has(colony.year)
    )
  }
}
