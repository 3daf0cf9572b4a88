import ./cliff { Cliff }
import ./colony { Colony }
import ./layout { Layout, guillemot, shelf, shelf_of }
import ./stacks { Stack }

// Each newcomer is given by the unit of its parents' nest, or none for strangers. The answer has
// them in the order of their turns, with the nests that they took.
fn turns(layout: Layout, homes: [Int?], picture: Str = shelf) -> List<(Int?, Nest?)> {
  book = layout.book
  drawn = homes.map(home => {
    parents = book.pairs.values().first_where(pair => unit_of(pair) == home)
    layout.newcomer(:guillemot, parents?.id)
  })

  var sites = layout.sites_in(10)
  airways = Airways(Cliff.from_picture(picture))
  arrived = settle_newcomers(edit sites, book, airways, drawn)
  arrived.map(pair => (unit_of(book.parent_of(pair)), sites.nests.get(pair.id)))
}

fn unit_of(pair: Pair?) -> Int? { Int(try pair?.last_nest()?.start) }

test "the chick that's nearest its family and its parents goes first, however they're drawn" {
  drawn: List<Int?> =
    each([34, 40, 43], [34, 43, 40], [40, 34, 43], [40, 43, 34], [43, 34, 40], [43, 40, 34])
  expect turns(shelf_of("AAA.AAAAABBBBB.BBB"), drawn)
    == [(34, guillemot(36)), (43, guillemot(47)), (40, none)]
}

test "strangers go first while fewer than four families have nests, and otherwise last" {
  for letters in ["AAA.AAAAABBBBB.BBB", "CAA.AAAAABBBBB.BBB"] {
    expect turns(shelf_of(letters), [34, 40, 43, none])
      == [(none, guillemot(36)), (43, guillemot(47)), (34, none), (40, none)]
  }

  expect turns(shelf_of("CAA.AAAAABBBBB.BBD"), [34, 40, 43, none])
    == [(34, guillemot(36)), (43, guillemot(47)), (40, none), (none, none)]
}

test "each pair of strangers that settles is one more family" {
  expect turns(shelf_of("AB"), [33, none, none, none]).map(it => it.0) == [none, none, 33, none]
}

test "a chick goes to the spaces nearest its kind, and not to the empty shelf above its family" {
  var layout = shelf_of("AAAAAAAAA")
  _ = layout.add('B', guillemot(64, row: 9))
  picture = "....................___\n.\n.\n.\n...........___\n...........___\n.\n.\n.\n."
  expect turns(layout, [37], picture) == [(37, guillemot(63, row: 9))]
}

test "a family without nests measures from the parents' last one, until a chick has settled" {
  var layout = shelf_of("........B")
  for unit in [39, 48] {
    waiting = layout.add('A', guillemot(unit))
    layout.move(waiting, 2, none)
  }

  expect turns(layout, [48]) == [(48, guillemot(42))]
  expect turns(layout, [48, 39]) == [(39, guillemot(40)), (48, guillemot(39))]
}

test "when all else is equal, the leftmost space goes first, to the parents that arrived first" {
  expect turns(shelf_of("BA.ABBBBBBBBBBBBBB"), [36, 34]) == [(34, guillemot(35)), (36, none)]
  expect turns(shelf_of(".A."), [34]) == [(34, guillemot(33))]
}

// Heirs keep outlying sites from the family that surrounds them. Without heirs, it's 76% after
// thirty springs.
test "after thirty springs and after forty on the Great Arch, the nest next door is usually family" {
  set_time_limit(2m)
  (springs, percent) = each((30, 63), (40, 65))
  arch = Airways(Stack.arch.cliff())
  var nests = 0, beside_family = 0
  for seed in 0..20 {
    var colony = Colony(u32(seed))
    for _ in 0..springs { colony.next_spring(arch) }

    for id, nest in colony.sites.nests {
      nests += 1
      others = colony.sites.nests.filter((other, it) => other != id and it.species == nest.species)
      (_, next_door) = others.map((other, it) => (nest.distance(it), other)).min() else continue
      if colony.book.pairs[next_door].family == colony.book.pairs[id].family { beside_family += 1 }
    }
  }

  expect nests > 2000 and 100 * beside_family >= percent * nests
}
