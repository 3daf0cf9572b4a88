import ./nests { Species }

// Guillemots from unit 33 on, with a family's letter for each, or a dot for a unit that's free.
// A pair's id is its unit.
fn shelf_of(letters: Str) -> List<Neighbor> {
  var neighbors = List<Neighbor>()
  for i, letter in letters.bytes {
    nest = Nest { species: :guillemot, row: 2, start: 33 + i }
    if letter != '.' {
      neighbors.push(Neighbor { id: 33 + i, family: Int(letter), nest })
    }
  }

  neighbors
}

fn groups(neighbors: [Neighbor]) -> List<List<Int>> {
  find_neighborhoods(neighbors).map(found => found.members.map(it => it.id).sorted())
}

test "guillemots are linked across three units and not four, whoever is between them" {
  expect groups(shelf_of("A..A..A...AA")) == [[33, 36, 39]]
  expect groups(shelf_of("ABBACDAEEFAA")) == [[33, 36, 39]]
  expect groups(shelf_of("A..A..A.A.AA")) == [[33, 36, 39, 41, 43, 44]]
}

test "the largest is listed first, and then the one whose pair arrived first" {
  found = find_neighborhoods(shelf_of("BABABACCCC").reversed())
  expect found.map(it => (it.members.size, it.earliest().id)) == [(4, 39), (3, 33), (3, 34)]
}

fn kittiwakes(places: [(Int, Int)]) -> List<Neighbor> {
  places.map(((column, row)) => Neighbor {
    id: row,
    family: 0,
    nest: Nest { species: :kittiwake, row, start: 3 * column },
  })
}

test "kittiwakes are linked across three tiles, in a straight line" {
  expect groups(kittiwakes([(5, 4), (5, 7), (5, 10)])) == [[4, 7, 10]]
  expect groups(kittiwakes([(5, 4), (5, 10)])).is_empty()
  expect groups(kittiwakes([(5, 4), (5, 7), (6, 10)])).is_empty()
}

type Kind = Int where 0 <= it < 4
type Level = Int where 2 <= it < 7
type Start = Int where 0 <= it < 16

// The model gives each nest the least id that it's linked to, until nothing changes.
test "the neighborhoods are those that a slow model finds" (nests: List<(Kind, Level, Start)>) {
  var neighbors = List<Neighbor>()
  for id, (family, row, start) in nests {
    neighbors.push(Neighbor {
      id,
      family,
      nest: Nest { species: Species.all[family % 3], row, start },
    })
  }

  ids = neighbors.map(it => it.id)
  var least = copy ids
  for _ in ids {
    for a in neighbors {
      for b in neighbors {
        gap = (a.nest.start - b.nest.start).pow(2) + 9 * (a.nest.row - b.nest.row).pow(2)
        if a.family == b.family and gap <= [9, 81, 36, 9][a.family] {
          least[a.id] = min(least[a.id], least[b.id])
        }
      }
    }
  }

  expected = ids
    .map(first => ids.filter(id => least[id] == first))
    .filter(group => group.size >= 3)
    .sorted_by(group => -group.size)
  expect groups(neighbors.reversed()) == expected
  expect find_neighborhoods(neighbors.reversed()).map(it => it.earliest().id)
    == expected.map(it => it[0])
}
