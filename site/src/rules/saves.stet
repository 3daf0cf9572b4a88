// Reading a saved colony. Most of what's checked is in the claims on its types.
import json
import ./colony { Colony }

// A count that's far beyond any that play can reach, and far short of overflowing. At a spring
// every second, the year would get here in 30 million years.
const highest_count = 1_000_000_000_000_000

// The year and the next id can't have a limit in their types, since each spring may raise them.
// Every other number that a spring adds to is tied to one of the two.
pub fn read_colony(text: Str) -> Colony? {
  var colony = try json.try_decode<Colony>(text)
  if max(colony.year, colony.book.next_id) > highest_count { return none }

  // An older save has no colors.
  colony.color_families()
  colony
}
