// Compares each year that's looked back at with a copy that was taken at the time.
import random
import ./approach { Airways }
import ./cliff { Cliff, Place }
import ./colony { Colony, Past }
import ./samples { mixed }

test "every kept year is just as it was, through moves, waits, deaths and forgetting" {
  set_time_limit(2m)
  seed = each(0..4)
  var rng = random.new(seed), colony = Colony(u32(seed)), copies = Map<Int, Past>()
  for _ in 0..80 {
    var cliff = Cliff.from_picture("{mixed}\n##########\n##########")
    for _ in 0..rng.below(3) {
      cliff.lay(Place { column: rng.below(10), row: rng.between(2, 4) }, :rock)
    }

    colony.next_spring(Airways(cliff))
    copies[colony.year] = Past { cliff, colony }
    for year in -1..=colony.year + 1 {
      past = colony.look_back(year)
      expect (past is not none) == colony.censuses.any(census => census.year == year)
      if past is some(seen) { expect_the_same(seen, copies[year], colony) }
    }
  }
}

fn expect_the_same(seen: Past, copied: Past, now: Colony) {
  (shown, was) = (seen.colony, copied.colony)
  expect seen.cliff == copied.cliff and shown.year == was.year and shown.sites == was.sites
  expect shown.book.pairs.all((_, pair) => shown.colors[pair.family] == was.colors[pair.family])

  // What has been forgotten since stays forgotten, but that's nobody who was living then.
  expect shown.book.pairs == was.book.pairs.filter((id, _) => now.book.pairs.has(id))
  expect shown.book.returning(was.year) == was.book.returning(was.year)
  expect shown.censuses == was.censuses.filter(census => census.year > now.year - 30)
}
