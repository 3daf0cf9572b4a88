import ./cliff { Tile }

fn is_reached(picture: Str, column: Int, row: Int) -> Bool {
  Airways(Cliff.from_picture(picture)).reaches(Place { column, row })
}

test "a ledge in the middle of the face is walled in" {
  expect not is_reached(".###\n.#_#\n.###", 2, 1)
}

test "a ledge that runs out to the edge has an approach" {
  expect is_reached(".###\n.#__\n.###", 2, 1)
}

test "a crack leads up from the sea to a ledge" {
  airways = Airways(Cliff.from_picture("#####\n#__:#\n###:#"))
  path = airways.flight_to(Place { column: 1, row: 1 }) else panic("there's no flight")
  expect path.map(it => (it.column, it.row)) == [(3, 0), (3, 1), (2, 1), (1, 1)]
}

test "birds don't dive into a pit" {
  expect is_reached(".#.#\n.###", 2, 2)
  expect not is_reached(".#.#\n.###", 2, 1)
}

test "birds don't squeeze between two corners" { expect not is_reached(".###\n.#_#\n..##", 2, 1) }

test "birds come in from either side of the scene, over a wall that runs right across it" {
  wall = "#".repeat(columns)
  expect is_reached("_#\n{wall}", 0, 1)
  expect is_reached("{"#".repeat(columns - 1)}_\n{wall}", columns - 1, 1)
  expect not is_reached("#_#\n{wall}", 1, 1)
}

test "birds fly through air, ledges and cracks, and not through rock or turf" {
  expect Tile.all.filter(tile => is_reached("#_#\n#{tile.letter}#", 1, 1)) == [:air, :ledge, :crack]
}
