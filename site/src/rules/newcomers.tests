import random
import ./cliff { Cliff }
import ./colony { Colony }
import ./samples { dry }
import ./stacks { Stack }

// Pairs that a test has put where it wants them. `founders` has the ids of those of each family.
data Ledges {
  book: RingBook = RingBook(),
  sites: Sites = Sites(),
  founders: Map<Char, Int> = Map(),
}

fn guillemot(start: Int, row: Int = 2) -> Nest { Nest { species: :guillemot, row, start } }

fn Ledges.add(edit self, family: Char, nest: Nest, is_kept: Bool = true) {
  var rng = random.new(0)
  founder = @founders.get(family).map(id => @book.pairs[id])
  pair = @book.newcomer(nest.species, founder, 1, edit rng)
  if founder is none { @founders[family] = pair.id }
  @book.enter(pair)
  @book.record_year(pair.id, 1, nest, true)
  if is_kept and @sites.is_free(nest) { @sites.settle(pair.id, nest) }
}

// Guillemots from unit 33 on, with a family's letter for each, or a dot for a unit that's free.
fn shelf_of(letters: Str, row: Int = 2) -> Ledges {
  var ledges = Ledges {}
  for i, letter in letters.bytes {
    if letter != '.' { ledges.add(Char(letter), guillemot(33 + i, row)) }
  }

  ledges
}

// Each newcomer is given by the unit of its parents' nest, or none for strangers. The answer has
// them in the order of their turns, with the nests that they took.
fn Ledges.turns(self, airways: Airways, homes: [Int?]) -> List<(Int?, Nest?)> {
  var rng = random.new(0), sites = copy @sites, drawn = List<Pair>()
  for home in homes {
    parents = @book.pairs.values().first_where(pair => unit_of(pair) == home)
    drawn.push(@book.newcomer(:guillemot, parents, 3, edit rng))
  }

  arrived = settle_newcomers(edit sites, airways, @book, @book.old_sites(), drawn)
  arrived.map(pair => (unit_of(@book.parent_of(pair)), sites.nests.get(pair.id)))
}

fn unit_of(pair: Pair?) -> Int? { Int(try pair?.last_nest()?.start) }

// Units 33 to 50.
const shelf = "...........______"

test "the chick that's nearest its family and its parents goes first, however they're drawn" {
  drawn: List<Int?> =
    each([34, 40, 43], [34, 43, 40], [40, 34, 43], [40, 43, 34], [43, 34, 40], [43, 40, 34])
  expect shelf_of("AAA.AAAAABBBBB.BBB").turns(dry(shelf), drawn)
    == [(34, guillemot(36)), (43, guillemot(47)), (40, none)]
}

test "strangers go first while fewer than four families have nests, and otherwise last" {
  for letters in ["AAA.AAAAABBBBB.BBB", "CAA.AAAAABBBBB.BBB"] {
    expect shelf_of(letters).turns(dry(shelf), [34, 40, 43, none])
      == [(none, guillemot(36)), (43, guillemot(47)), (34, none), (40, none)]
  }

  expect shelf_of("CAA.AAAAABBBBB.BBD").turns(dry(shelf), [34, 40, 43, none])
    == [(34, guillemot(36)), (43, guillemot(47)), (40, none), (none, none)]
}

test "each pair of strangers that settles is one more family" {
  expect shelf_of("AB").turns(dry(shelf), [33, none, none, none]).map(it => it.0)
    == [none, none, 33, none]
}

test "a chick goes to the spaces nearest its kind, and not to the empty shelf above its family" {
  var ledges = shelf_of("AAAAAAAAA", row: 4)
  ledges.add('B', guillemot(64, row: 9))
  cliff = Cliff.from_picture(
    "....................___\n.\n.\n.\n...........___\n...........___\n.\n.\n.\n."
  )
  expect ledges.turns(Airways(cliff), [37]) == [(37, guillemot(63, row: 9))]
}

test "a family without nests measures from the parents' last one, until a chick has settled" {
  var ledges = shelf_of("........B")
  for unit in [39, 48] { ledges.add('A', guillemot(unit), is_kept: false) }

  expect ledges.turns(dry(shelf), [48]) == [(48, guillemot(42))]
  expect ledges.turns(dry(shelf), [48, 39]) == [(39, guillemot(40)), (48, guillemot(39))]
}

test "when all else is equal, the leftmost space goes first, to the parents that arrived first" {
  expect shelf_of("BA.ABBBBBBBBBBBBBB").turns(dry(shelf), [36, 34])
    == [(34, guillemot(35)), (36, none)]
  expect shelf_of(".A.").turns(dry(shelf), [34]) == [(34, guillemot(33))]
}

// Heirs keep outlying sites from the family that surrounds them. Without heirs, it's 76% after
// thirty springs.
test "after thirty springs and after forty on the Great Arch, the nest next door is usually family" {
  set_time_limit(2m)
  (springs, percent) = each((30, 63), (40, 65))
  arch = Airways(Stack.arch.cliff())
  var nests = 0, beside_family = 0
  for seed in 0..20 {
    var colony = Colony(u32(seed))
    for _ in 0..springs { colony.next_spring(arch) }

    for id, nest in colony.sites.nests {
      nests += 1
      others = colony.sites.nests.filter((other, it) => other != id and it.species == nest.species)
      (_, next_door) = others.map((other, it) => (nest.distance(it), other)).min() else continue
      if colony.book.pairs[next_door].family == colony.book.pairs[id].family { beside_family += 1 }
    }
  }

  expect nests > 2000 and 100 * beside_family >= percent * nests
}
