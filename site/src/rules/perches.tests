// Each perch's shape and its length in units.
fn shapes(picture: Str) -> List<(Shape, Int)> {
  all_perches(Cliff.from_picture(picture)).map(perch => (perch.shape(), perch.units()))
}

test "one or two ledges make a bracket, and three make a shelf" {
  expect shapes("_.__.___") == [(:bracket, 3), (:bracket, 6), (:shelf, 9)]
}

test "a ledge weathers together with the top of the rock beside it" {
  expect shapes("_..\n.##") == [(:shelf, 9)]
}

test "the floor of a crack is a hollow, and stays apart from the ledge next to it" {
  expect shapes(":::\n::_\n###") == [(:hollow, 6), (:bracket, 3)]
}

test "turf makes a cap only where nothing covers it" {
  expect shapes("..#\n\"\"\"") == [(:cap, 6), (:bracket, 3)]
}

test "a perch can run from one side of the grid to the other" {
  expect shapes("_".repeat(columns)) == [(:shelf, 84)]
}

test "the open sea has no perch" { expect shapes("").is_empty() }

test "every tile, on every other, makes the floor that the README says" {
  floors = Tile.all.map(
    tile => Tile.all
      .map(below => {
        cliff = Cliff.from_picture("{tile.letter}\n{below.letter}")
        footing_at(cliff, Place { column: 0, row: 1 })?.name else "-"
      })
      .join(" ")
  )

  // Each line is a tile, on air, rock, ledge, crack and turf. The lines are in that order too.
  expect floors == [
    "- stone - - soil",
    "- - - - -",
    "stone stone stone stone stone",
    "- cave - - soil",
    "- - - - -",
  ]
}
