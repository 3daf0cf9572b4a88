fn guillemots(row: Int, starts: [Int]) -> List<Nest> {
  starts.map(start => Nest { species: :guillemot, row, start })
}

fn district(nests: [Nest]) -> District {
  District { name: "", color: :red, border: border_round(nests), is_highlighted: false }
}

// A unit is 12 across, and the floor of row 9 is 360 down.
test "a border goes round the outermost nests" {
  expect border_round(guillemots(9, [12, 10, 11]))
    == [point(121.0, 329.0), point(155.0, 329.0), point(155.0, 375.0), point(121.0, 375.0)]
  expect border_round(guillemots(9, [10, 12]) + guillemots(10, [10])).size == 5
}

fn centers(districts: [District]) -> List<Point?> {
  place_labels(districts, districts.map(_ => point(80.0, 20.0))).map(it => it?.center)
}

test "a smaller neighborhood's label moves out of the way, or else is left out" {
  in_a_row = [
    guillemots(9, [10, 11, 12, 13, 14]),
    guillemots(9, [15, 17, 19, 20]),
    guillemots(9, [16, 18, 21]),
  ]
  expect centers(in_a_row.map(it => district(it)))
    == [point(150.0, 385.0), point(216.0, 319.0), none]
}

test "a label stays inside the scene" {
  expect centers([district(guillemots(9, [0, 1, 2])), district(guillemots(9, [81, 82, 83]))])
    == [point(40.0, 385.0), point(968.0, 385.0)]
}
