import ./cliff { Cliff, Place, Tile }
import ./layout { puffin }
import ./samples { dry }

fn nest(species: Species, row: Int, start: Int) -> Nest { Nest { species, row, start } }

fn holding(nests: [Nest]) -> Sites {
  var sites = Sites()
  for id, it in nests { sites.nests[id] = it }

  sites
}

fn seekers(species: Species, count: Int) -> List<Seeker> {
  List.filled_by(count, id => Seeker { id, species })
}

// A spring in which these pairs have been waiting, and last nested on these sites.
fn Sites.spring(self, airways: Airways, comers: [Seeker], waiting: [(Int, Nest)] = []) -> Sites {
  var old_sites = copy @nests
  for (id, site) in waiting { old_sites[id] = site }

  @after_spring(airways, comers, old_sites)
}

fn starts(sites: Sites) -> List<Int> { sites.nests.map((_, it) => Int(it.start)) }

test "guillemots pack a shelf shoulder to shoulder, and the tenth finds no room" {
  sites = Sites().spring(dry("___"), seekers(:guillemot, 10))
  expect starts(sites) == [0, 1, 2, 3, 4, 5, 6, 7, 8]
}

test "a unit that's left over is too small for a puffin" {
  expect starts(Sites().spring(dry("\"\"\""), seekers(:puffin, 5))) == [0, 2, 4, 6]
}

test "the first of its kind takes the highest space" {
  sites = Sites().spring(dry(".._\n_"), seekers(:kittiwake, 1))
  expect sites.nests.get(0) == nest(:kittiwake, 3, 6)
}

test "a returning pair keeps its site, even from a newcomer who's ahead of it" {
  before = holding([nest(:kittiwake, 2, 0)])
  after = before.spring(dry("_"), seekers(:kittiwake, 2).reversed())
  expect after == before
}

test "a pair moves when its bracket has grown into a shelf" {
  after = holding([nest(:kittiwake, 2, 0)]).spring(dry("___._"), seekers(:kittiwake, 1))
  expect starts(after) == [12]
}

test "a site is given up when its pair doesn't come" {
  after =
    holding([nest(:kittiwake, 2, 0)]).spring(dry("_"), [Seeker { id: 7, species: :kittiwake }])
  expect after.nests.keys() == [7]
}

test "a newcomer goes to its own kind, and not to other birds or to its birthplace" {
  before = holding([nest(:kittiwake, 2, 27), nest(:guillemot, 2, 6)])
  newcomer = Seeker { id: 2, species: :kittiwake, home: nest(:kittiwake, 2, 0) }
  returning = [Seeker { id: 0, species: :kittiwake }, Seeker { id: 1, species: :guillemot }]
  after = before.spring(dry("_.___.._._"), returning + [newcomer])
  expect after.nests.get(2) == nest(:kittiwake, 2, 21)
}

test "a tile up counts as far as a tile along" {
  before = holding([nest(:kittiwake, 2, 0)])
  expect starts(before.spring(dry("_\n.\n.\n_._"), seekers(:kittiwake, 2))) == [0, 6]
  expect starts(before.spring(dry("_\n.\n_.._"), seekers(:kittiwake, 2))) == [0, 0]
}

test "of two spaces beside its kind, a newcomer takes the one nearer home" {
  before = holding([nest(:guillemot, 2, 4), nest(:guillemot, 2, 5)])
  for (home, expected) in [(4, 3), (5, 6)] {
    newcomer = Seeker { id: 2, species: :guillemot, home: nest(:guillemot, 2, home) }
    after = before.spring(dry("___"), seekers(:guillemot, 2) + [newcomer])
    expect after.nests.get(2) == nest(:guillemot, 2, expected)
  }
}

// Units 33 to 41 of row 9, once it's lifted clear of the waves.
const cap = "...........\"\"\"{"\n.".repeat(6)}"

test "a waiting pair comes home, though a space is nearer its kind and an older pair wants its site" {
  before = holding([puffin(33), puffin(33, row: 15)])
  after = before.spring(dry(cap), seekers(:puffin, 4), waiting: [(2, puffin(39)), (3, puffin(35))])
  expect [0, 1, 2, 3].map(id => after.nests[id].start) == [33, 37, 39, 35]
}

test "a pair that keeps a unit of an old site stays, and the waiting pair chooses beside it" {
  for (keeper, waiter) in [(0, 1), (1, 0)] {
    var before = Sites()
    before.nests[keeper] = puffin(34)
    after = before.spring(dry(cap), seekers(:puffin, 2), waiting: [(waiter, puffin(35))])
    expect after.nests[keeper] == puffin(34) and after.nests[waiter] == puffin(36)
  }
}

test "where two old sites overlap, the earlier pair gets its own, and the other chooses" {
  for (first, second, chosen) in [(34, 35, 36), (35, 34, 33)] {
    waiting = [(0, puffin(first)), (1, puffin(second))]
    expect starts(Sites().spring(dry(cap), seekers(:puffin, 2), waiting: waiting))
      == [first, chosen]
  }
}

test "a pair that loses its old site to an earlier one doesn't keep a later one from its own" {
  waiting = [(0, puffin(34)), (1, puffin(35)), (2, puffin(36))]
  after = Sites().spring(dry(cap), seekers(:puffin, 3), waiting: waiting)
  expect [0, 1, 2].map(id => after.nests[id].start) == [34, 38, 36]
}

test "a pair doesn't come home to another species' nest, which only an edited save could have" {
  expect Sites().spring(dry(cap), seekers(:guillemot, 1), waiting: [(0, puffin(35))]) == Sites()
}

type Column = Int where 0 <= it < 9
type Level = Int where 2 <= it < 5

// Fair turns are proved for pairs that come in the order of their ids, as a colony's do. These come
// in the opposite order.
test "each pair's new site was the nearest to its kind when its turn came" (
  edits: List<(Column, Level, Tile)>,
  kinds: List<Species>,
) {
  set_time_limit(2m)
  var cliff = Cliff.from_picture("_.__.\"\".._\n#___.##:::\n#########\n#########\n#########")
  comers = List.filled_by(min(kinds.size, 12), id => Seeker { id, species: kinds[id] })
  before = Sites().spring(Airways(cliff), comers[..comers.size / 2])
  for (column, row, tile) in edits { cliff.lay(Place { column, row }, tile) }

  airways = Airways(cliff)
  after = before.spring(airways, comers.reversed())
  var present = before.nests.filter((_, it) => suits(airways, it))
  for seeker in comers.reversed() {
    if present.has(seeker.id) { continue }
    taken = present.values()
    spaces = suitable_nests(airways, seeker.species)
      .filter(space => not taken.any(it => it.overlaps(space)))
    expect after.nests.has(seeker.id) == not spaces.is_empty()

    chosen = after.nests.get(seeker.id) else continue
    expect spaces.has(chosen) and spaces.all(space => gap(chosen, taken) <= gap(space, taken))
    present[seeker.id] = chosen
  }
}

fn gap(space: Nest, taken: [Nest]) -> Int {
  kin = taken.filter(it => it.species == space.species)
  kin.map(it => (it.start - space.start).pow(2) + 9 * (it.row - space.row).pow(2)).min() else 0
}
