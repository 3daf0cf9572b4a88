import ../rules/colony { Resident }
import ../rules/samples { dry }

test "birds call only once they have landed, and an empty cliff is silent" {
  var chorus = Chorus(), flock = Flock { year: 0 }
  expect chorus.advance(flock, 50.0) is none

  nest = Nest { species: :puffin, row: 3, start: 0 }
  flock.follow(
    dry("\""),
    1,
    [Resident { id: 0, nest, years: 1, has_chick: false, is_newcomer: true }],
    100.0,
  )
  expect chorus.advance(flock, 101.0) is none
  expect chorus.advance(flock, 110.0) == nest and chorus.advance(flock, 110.1) is none
}
