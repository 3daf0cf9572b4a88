import ./stacks { Stack }

fn place(column: Int, row: Int) -> Place { Place { column, row } }

test "a picture is read from the sea upward" {
  cliff = Cliff.from_picture(".\"\n_#:")
  expect [place(0, 0), place(1, 0), place(2, 0)].map(it => cliff.at(it)) == [:ledge, :rock, :crack]
  expect cliff.at(place(1, 1)) == :turf and cliff.at(place(0, 1)) == :air
  expect cliff.at(place(-1, 1)) == :air and cliff.at(place(columns, -1)) == :air
}

test "a tile that's let go in the sky drops until it touches something" {
  var cliff = Cliff()
  cliff.lay(place(1, 9), :rock)
  cliff.lay(place(1, 9), :rock)
  cliff.lay(place(2, 9), :ledge)
  expect cliff == Cliff.from_picture(".#_\n.#.")
}

test "a crack is cut only where there's a tile" {
  var cliff = Cliff.from_picture("#")
  cliff.lay(place(0, 1), :crack)
  cliff.lay(place(0, 0), :crack)
  expect cliff == Cliff.from_picture(":")
}

test "what's undercut falls, but an arch stands on one leg" {
  var cliff = Cliff.from_picture("###\n#.#")
  cliff.lay(place(0, 0), :air)
  expect cliff == Cliff.from_picture("###\n..#")
  cliff.lay(place(1, 1), :air)
  expect cliff == Cliff.from_picture("..#\n..#")
}

test "nothing is laid outside the grid, or in its top row" {
  var cliff = Cliff()
  for outside in [place(-1, 0), place(columns, 0), place(0, rows - 1), place(0, -1)] {
    cliff.lay(outside, :rock)
  }

  expect cliff == Cliff()
}

// With so few places, tiles often meet.
type Near = Int where 0 <= it < 4

test "no tile is ever left hanging in the air" (steps: List<(Near, Near, Tile)>) {
  var cliff = Cliff.from_picture("####\n#..#\n####\n.#..")
  for (column, row, tile) in steps { cliff.lay(place(column, row), tile) }

  var standing = every_place().filter(it => cliff.at(it) != :air)
  var held = standing.filter(it => it.row == 0)
  while standing.first_where(it => not held.has(it) and it.neighbors().any(n => held.has(n)))
      is some(next) {
    held.push(next)
  }

  expect held.size == standing.size
}

test "every stack that someone can start from stands up" {
  for stack in Stack.all { expect stack.cliff().loose_places().is_empty() }
}
