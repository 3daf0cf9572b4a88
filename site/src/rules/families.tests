import ./approach { Airways }
import ./cliff { Cliff, Place, Tile }
import ./layout { Layout, puffin }
import ./samples { dry, grown, mixed }

// Pairs 1 and 2 are offspring of 0, 3 is of 2, and 4 founded another family. More pairs of the
// first family may follow, each of which is given by its parents.
fn small_book(parents: [Int] = []) -> RingBook {
  var layout = Layout {}
  _ = layout.add('A', puffin(0), last_year: 5)
  for _ in 0..2 { _ = layout.add('A', puffin(0), last_year: 9) }

  _ = layout.add('A', puffin(0), last_year: 10, parent: 2)
  _ = layout.add('B', puffin(0), last_year: 9)
  for parent in parents { _ = layout.add('A', puffin(0), parent: parent) }

  layout.book
}

test "a pair is traced back to its founders" {
  book = small_book()
  expect ancestors(book, book.pairs[3]).map(it => it.id) == [2, 0]
  expect ancestors(book, book.pairs[4]).is_empty()
}

test "a dead end is forgotten after thirty years, and an ancestor isn't" {
  var book = small_book()
  book.forget_dead_ends(39)
  expect book.pairs.size == 5
  book.forget_dead_ends(40)
  expect book.pairs.keys() == [0, 2, 3]
  expect book.pairs.values().map(it => it.recruits) == [2, 1, 0]
}

test "after a century, every pair still goes back to the founders of its family" {
  set_time_limit(2m)
  colony = grown(mixed, 100)
  for _, it in colony.book.pairs {
    line = [it] + ancestors(colony.book, it)
    expect line.size == it.generation and line.all(other => other.family == it.family)
  }

  families = living_families(colony, dry(mixed))
  expect families.sum(family => family.nests) == colony.sites.nests.size
  expect families.all(family => colony.book.pairs[family.founder].parent is none)
  expect colony.book.pairs.size < 200 and colony.censuses.size == 30
}

type Column = Int where 0 <= it < 10
type Level = Int where 2 <= it < 5

test "however the cliff has changed since the spring, the families' nests are those on it" (
  seed: u32,
  edits: List<(Column, Level, Tile)>,
) {
  set_time_limit(2m)
  colony = grown(mixed, 6, seed)
  var cliff = Cliff.from_picture("{mixed}\n##########\n##########")
  for (column, row, tile) in edits { cliff.lay(Place { column, row }, tile) }

  airways = Airways(cliff)
  on_the_cliff = colony.residents(airways).map(it => colony.book.pairs[it.id].family)
  listed =
    living_families(colony, airways).flat_map(family => List.filled(family.nests, family.number))
  expect listed.sorted() == on_the_cliff.sorted()
}

test "close kin stop at the great-grandparents" {
  book = small_book([3, 5, 2])
  expect close_kin(book, book.pairs[5]).map(it => it.id) == [0, 1, 2, 3, 5, 6, 7]
  expect close_kin(book, book.pairs[6]).map(it => it.id) == [2, 3, 5, 6, 7]
}

test "close kin stop after six generations, and only a line that goes on has hidden offspring" {
  book = small_book([3, 5, 6, 6, 7, 9])
  kin = close_kin(book, book.pairs[0])
  expect kin.map(it => it.id) == [0, 1, 2, 3, 5, 6, 7, 8]
  expect with_hidden_offspring(book, kin) == Set.of([7])
  expect close_kin(book, book.pairs[7]).map(it => it.id) == [3, 5, 6, 7, 8, 9, 10]
}
