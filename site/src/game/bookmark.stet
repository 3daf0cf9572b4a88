// Keeping a place in one colony's history, so that it's lost when another colony takes over.
import ../rules/colony { Colony }

// A number that belongs to one colony, such as a year or a pair's id. The next colony will use the
// same numbers, and only its seed tells the two apart.
pub type Bookmark { seed: u32, number: Int }

pub fn Bookmark.new(colony: Colony, number: Int) -> Bookmark {
  Bookmark { seed: colony.seed, number }
}

// It's none in any other colony.
pub fn Bookmark.number_in(self, colony: Colony) -> Int? {
  if colony.seed == @seed { @number } else { none }
}

expect Bookmark(Colony(1), 5).number_in(Colony(1)) == 5
expect Bookmark(Colony(1), 5).number_in(Colony(2)) is none
