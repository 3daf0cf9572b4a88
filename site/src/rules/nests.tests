import ./samples { dry }

fn starts(picture: Str, species: Species) -> List<Int> {
  suitable_nests(dry(picture), species).map(nest => Int(nest.start))
}

test "guillemots take any unit of a broad perch" {
  expect starts("__.___", :guillemot) == [9, 10, 11, 12, 13, 14, 15, 16, 17]
}

test "kittiwakes take narrow perches, and don't hang over the end" {
  expect starts("_.__.___", :kittiwake) == [0, 6, 7, 8, 9]
}

test "puffins take soil, and nobody else does" {
  expect starts("_\"", :puffin) == [3, 4]
  expect starts("\"\"\".\"", :guillemot).is_empty() and starts("\"\"\".\"", :kittiwake).is_empty()
}

test "a hollow goes by its length, as a ledge does" {
  expect starts(":.:::\n#.###", :kittiwake) == [0]
  expect starts(":.:::\n#.###", :guillemot).size == 9
}

test "each flaw is told from the others" {
  kittiwake = Nest { species: :kittiwake, row: 2, start: 6 }
  expect flaw(dry(".._"), kittiwake) is none
  expect flaw(dry("..."), kittiwake) == :no_floor
  expect flaw(dry(".___"), kittiwake) == :wrong_perch
  expect flaw(dry(".._"), Nest { ..kittiwake, start: 7 }) == :too_short
  expect flaw(Airways(Cliff.from_picture(".#_#\n.###\n.")), kittiwake) == :no_approach
  expect flaw(Airways(Cliff.from_picture(".._\n.")), Nest { ..kittiwake, row: 1 }) == :awash
}
