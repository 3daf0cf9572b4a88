import ./cliff { Cliff, Place, Tile }
import ./nests { dry }

fn nest(species: Species, row: Int, start: Int) -> Nest { Nest { species, row, start } }

fn holding(nests: [Nest]) -> Sites {
  var sites = Sites()
  for id, it in nests { sites.nests[id] = it }

  sites
}

fn seekers(species: Species, count: Int) -> List<Seeker> {
  List.filled_by(count, id => Seeker { id, species })
}

fn starts(sites: Sites) -> List<Int> { sites.nests.map((_, it) => Int(it.start)) }

test "guillemots pack a shelf shoulder to shoulder, and the tenth finds no room" {
  sites = Sites().after_spring(dry("___"), seekers(:guillemot, 10))
  expect starts(sites) == [0, 1, 2, 3, 4, 5, 6, 7, 8]
}

test "a unit that's left over is too small for a puffin" {
  expect starts(Sites().after_spring(dry("\"\"\""), seekers(:puffin, 5))) == [0, 2, 4, 6]
}

test "the first of its kind takes the highest space" {
  sites = Sites().after_spring(dry(".._\n_"), seekers(:kittiwake, 1))
  expect sites.nests.get(0) == nest(:kittiwake, 3, 6)
}

test "a returning pair keeps its site, even from a newcomer who's ahead of it" {
  before = holding([nest(:kittiwake, 2, 0)])
  after = before.after_spring(dry("_"), seekers(:kittiwake, 2).reversed())
  expect after == before
}

test "a pair moves when its bracket has grown into a shelf" {
  after = holding([nest(:kittiwake, 2, 0)]).after_spring(dry("___._"), seekers(:kittiwake, 1))
  expect starts(after) == [12]
}

test "a site is given up when its pair doesn't come" {
  after = holding([nest(:kittiwake, 2, 0)])
    .after_spring(dry("_"), [Seeker { id: 7, species: :kittiwake }])
  expect after.nests.keys() == [7]
}

test "a newcomer goes to its own kind, and not to other birds or to its birthplace" {
  before = holding([nest(:kittiwake, 2, 27), nest(:guillemot, 2, 6)])
  newcomer = Seeker { id: 2, species: :kittiwake, home: nest(:kittiwake, 2, 0) }
  returning = [Seeker { id: 0, species: :kittiwake }, Seeker { id: 1, species: :guillemot }]
  after = before.after_spring(dry("_.___.._._"), returning + [newcomer])
  expect after.nests.get(2) == nest(:kittiwake, 2, 21)
}

test "a tile up counts as far as a tile along" {
  before = holding([nest(:kittiwake, 2, 0)])
  expect starts(before.after_spring(dry("_\n.\n.\n_._"), seekers(:kittiwake, 2))) == [0, 6]
  expect starts(before.after_spring(dry("_\n.\n_.._"), seekers(:kittiwake, 2))) == [0, 0]
}

test "of two spaces beside its kind, a newcomer takes the one nearer home" {
  before = holding([nest(:guillemot, 2, 4), nest(:guillemot, 2, 5)])
  for (home, expected) in [(4, 3), (5, 6)] {
    newcomer = Seeker { id: 2, species: :guillemot, home: nest(:guillemot, 2, home) }
    after = before.after_spring(dry("___"), seekers(:guillemot, 2) + [newcomer])
    expect after.nests.get(2) == nest(:guillemot, 2, expected)
  }
}

type Column = Int where 0 <= it < 9
type Level = Int where 2 <= it < 5

// Fair turns are proved for pairs that come in the order of their ids, as a colony's do. These come
// in the opposite order.
test "each pair's new site was the nearest to its kind when its turn came" (
  edits: List<(Column, Level, Tile)>,
  kinds: List<Species>,
) {
  set_time_limit(2m)
  var cliff = Cliff.from_picture("_.__.\"\".._\n#___.##:::\n#########\n#########\n#########")
  comers = List.filled_by(min(kinds.size, 12), id => Seeker { id, species: kinds[id] })
  before = Sites().after_spring(Airways(cliff), comers[..comers.size / 2])
  for (column, row, tile) in edits { cliff.lay(Place { column, row }, tile) }

  airways = Airways(cliff)
  after = before.after_spring(airways, comers.reversed())
  var present = before.nests.filter((_, it) => suits(airways, it))
  for seeker in comers.reversed() {
    if present.has(seeker.id) { continue }
    taken = present.values()
    spaces = suitable_nests(airways, seeker.species)
      .filter(space => not taken.any(it => it.overlaps(space)))
    expect after.nests.has(seeker.id) == not spaces.is_empty()

    chosen = after.nests.get(seeker.id) else continue
    expect spaces.has(chosen) and spaces.all(space => gap(chosen, taken) <= gap(space, taken))
    present[seeker.id] = chosen
  }
}

fn gap(space: Nest, taken: [Nest]) -> Int {
  kin = taken.filter(it => it.species == space.species)
  kin.map(it => (it.start - space.start).pow(2) + 9 * (it.row - space.row).pow(2)).min() else 0
}
