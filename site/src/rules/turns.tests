// What goes for every turn, whether it's a displaced pair's or a newcomer's.
import ./layout { Layout, guillemot, kittiwake, puffin, sky }
import ./newcomers { settle_newcomers }
import ./returning { settle_returning }
import ./samples { dry }

type Chooser = displaced | chick | strangers

// The nests that some pairs take in year 10, among these that are kept. `home` is the nest that
// each displaced pair has lost, and that the parents of each chick had.
fn chosen(chooser: Chooser, count: Int, home: Nest, picture: Str, kept: [Nest] = []) -> List<Nest> {
  var layout = Layout {}
  for i, nest in kept { _ = layout.add(Char('A' + u8(i)), nest) }

  var newcomers = List<Pair>()
  for _ in 0..count {
    match chooser {
      :displaced => layout.move(layout.add('Z', home), 2, none)
      :chick => newcomers.push(layout.newcomer(home.species, layout.add('Z', home, last_year: 8)))
      :strangers => newcomers.push(layout.newcomer(home.species, none))
    }
  }

  var sites = settle_returning(layout.sites_in(9), layout.book, dry(picture), 10)
  _ = settle_newcomers(edit sites, layout.book, dry(picture), newcomers)
  expect sites.nests.values()[..kept.size] == kept
  sites.nests.values()[kept.size..]
}

fn anyone() -> Chooser { each(Chooser.displaced, Chooser.chick, Chooser.strangers) }
fn starts(nests: [Nest]) -> List<Int> { nests.map(it => Int(it.start)) }

test "guillemots pack a shelf shoulder to shoulder, and the tenth finds no room" {
  expect starts(chosen(anyone(), 10, guillemot(0, row: sky), "___")) == [0, 1, 2, 3, 4, 5, 6, 7, 8]
}

test "a unit that's left over is too small for a puffin" {
  expect starts(chosen(anyone(), 5, puffin(0, row: sky), "\"\"\"")) == [0, 2, 4, 6]
}

// The two spaces are equally far from this home.
test "the first of its kind takes the highest space" {
  expect chosen(anyone(), 1, kittiwake(0, row: 5), ".._\n.\n.\n.\n.\n.\n.._")
    == [kittiwake(6, row: 8)]
  expect chosen(:strangers, 1, kittiwake(0), ".._\n_") == [kittiwake(6, row: 3)]
}

test "a site that's kept is offered to nobody" {
  expect chosen(anyone(), 1, kittiwake(0, row: sky), "_", kept: [kittiwake(0)]).is_empty()
}

test "a pair goes to its own kind, and not to other birds or to its birthplace" {
  kept = [kittiwake(27), guillemot(6, row: 2)]
  (chooser, row) = each((Chooser.chick, 2), (Chooser.displaced, 3), (Chooser.strangers, 2))
  expect chosen(chooser, 1, kittiwake(0, row: row), "_.___.._._", kept: kept) == [kittiwake(21)]
}

test "a tile up counts as far as a tile along" {
  (chooser, home, kept) = (anyone(), kittiwake(0, row: sky), [kittiwake(0)])
  expect chosen(chooser, 1, home, "_\n.\n.\n_._", kept: kept) == [kittiwake(6)]
  expect chosen(chooser, 1, home, "_\n.\n_.._", kept: kept) == [kittiwake(0, row: 4)]
}

test "of two spaces beside its kind, a pair takes the one nearer home" {
  chooser = each(Chooser.displaced, Chooser.chick)
  kept = [guillemot(4, row: 2), guillemot(5, row: 2)]
  for (home, expected) in [(4, 3), (5, 6)] {
    expect starts(chosen(chooser, 1, guillemot(home, row: 2), "___", kept: kept)) == [expected]
  }
}
