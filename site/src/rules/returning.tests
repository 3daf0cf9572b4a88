import ./cliff { Cliff, Place, Tile }
import ./layout { Layout, guillemot, kittiwake, puffin, sky }
import ./nests { Species, suitable_nests }
import ./samples { dry }

// A pair for each nest, in their order of arrival. Those with these ids have been waiting since
// year 2, and the rest were at their nests in year 9.
fn with_nests(nests: [Nest], waiting: [Int] = []) -> Layout {
  var layout = Layout {}
  for i, nest in nests { _ = layout.add(Char('A' + u8(i)), nest) }
  for id in waiting { layout.move(id, 2, none) }

  layout
}

fn settled(layout: Layout, airways: Airways) -> Sites {
  settle_returning(layout.sites_in(9), layout.book, airways, 10)
}

// The unit that each pair has in year 10, by its id.
fn starts(layout: Layout, picture: Str) -> List<Int?> {
  sites = settled(layout, dry(picture))
  layout.book.pairs.map((id, _) => sites.nests.get(id).map(nest => Int(nest.start)))
}

test "a returning pair keeps its site, even from a displaced pair that arrived before it" {
  expect starts(with_nests([kittiwake(0, row: sky), kittiwake(0)]), "_") == [none, 0]
}

test "a pair moves when its bracket has grown into a shelf" {
  expect starts(with_nests([kittiwake(0)]), "___._") == [12]
}

test "a site is given up when its pair doesn't come" {
  var layout = Layout {}
  _ = layout.add('A', kittiwake(0), last_year: 9)
  _ = layout.add('B', kittiwake(0, row: sky))
  expect starts(layout, "_") == [none, 0]
}

test "a displaced pair's home is its own last nest, and not its first or its parents'" {
  var layout = with_nests([guillemot(4, row: 2)])
  offspring = layout.add('A', guillemot(0, row: sky))
  layout.move(offspring, 5, guillemot(8, row: sky))
  expect starts(layout, "___") == [4, 5]
}

// Units 33 to 41 of row 9, once it's lifted clear of the waves.
const short_cap = "...........\"\"\"{"\n.".repeat(6)}"

test "a waiting pair comes home, though a space is nearer its kind and an older pair wants its site" {
  layout = with_nests([puffin(33), puffin(33, row: sky), puffin(39), puffin(35)], waiting: [2, 3])
  expect starts(layout, short_cap) == [33, 37, 39, 35]
}

test "a pair that keeps a unit of an old site stays, and the waiting pair chooses beside it" {
  expect starts(with_nests([puffin(34), puffin(35)], waiting: [1]), short_cap) == [34, 36]
  expect starts(with_nests([puffin(35), puffin(34)], waiting: [0]), short_cap) == [36, 34]
}

test "where two old sites overlap, the earlier pair gets its own, and the other chooses" {
  for (first, second, chosen) in [(34, 35, 36), (35, 34, 33)] {
    layout = with_nests([puffin(first), puffin(second)], waiting: [0, 1])
    expect starts(layout, short_cap) == [first, chosen]
  }
}

test "a pair that loses its old site to an earlier one doesn't keep a later one from its own" {
  layout = with_nests([puffin(34), puffin(35), puffin(36)], waiting: [0, 1, 2])
  expect starts(layout, short_cap) == [34, 38, 36]
}

test "a pair doesn't come home to another species' nest, which only an edited save could have" {
  var layout = with_nests([guillemot(35)])
  layout.move(0, 2, puffin(35))
  layout.move(0, 3, none)
  expect starts(layout, short_cap) == [none]
}

// Pairs of these species that have all been waiting for a site.
fn offshore(kinds: [Species]) -> Layout {
  nests = kinds.map(species => Nest { species, row: sky, start: 0 })
  with_nests(nests, waiting: List.filled_by(kinds.size, id => id))
}

type Column = Int where 0 <= it < 9
type Level = Int where 2 <= it < 5

// The pairs that arrived later are the ones with sites to keep, so the earlier ones choose among
// their nests.
test "each pair's new site was the nearest to its kind when its turn came" (
  edits: List<(Column, Level, Tile)>,
  kinds: List<Species>,
) {
  set_time_limit(2m)
  var cliff = Cliff.from_picture("_.__.\"\".._\n#___.##:::\n#########\n#########\n#########")
  comers = kinds[..min(kinds.size, 12)]
  later = comers.size - comers.size / 2
  var layout = offshore(comers)
  for i, nest in settled(offshore(comers[later..]), Airways(cliff)).nests {
    layout.move(later + i, 9, nest)
  }

  for (column, row, tile) in edits { cliff.lay(Place { column, row }, tile) }

  airways = Airways(cliff)
  after = settled(layout, airways)
  var present = layout.sites_in(9).nests.filter((_, it) => suits(airways, it))
  for id, species in comers {
    if present.has(id) { continue }
    taken = present.values()
    spaces =
      suitable_nests(airways, species).filter(space => not taken.any(it => it.overlaps(space)))
    expect after.nests.has(id) == not spaces.is_empty()

    chosen = after.nests.get(id) else continue
    expect spaces.has(chosen) and spaces.all(space => gap(chosen, taken) <= gap(space, taken))
    present[id] = chosen
  }
}

fn gap(space: Nest, taken: [Nest]) -> Int {
  kin = taken.filter(it => it.species == space.species)
  kin.map(it => (it.start - space.start).pow(2) + 9 * (it.row - space.row).pow(2)).min() else 0
}
