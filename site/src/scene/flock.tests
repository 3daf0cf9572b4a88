import ../rules/nests { Nest }
import ../rules/samples { dry }

fn resident(id: Int, is_newcomer: Bool) -> Resident {
  nest = Nest { species: :guillemot, row: 2, start: id }
  Resident { id, nest, years: 1, has_chick: false, is_newcomer }
}

test "a bird whose site is spoiled flies off, and its neighbor stays put" {
  var flock = Flock {}
  flock.follow(dry("___"), 1, [resident(0, false), resident(1, false)], 0.0)
  flock.follow(dry("___"), 1, [resident(1, false)], 10.0)
  expect flock.leavers.map(it => it.bird.resident.id) == [0]
  expect flock.birds.map(it => (it.resident.id, it.lands_at < 10.0)) == [(1, true)]
}

test "in a new year they all leave, and the old hands land before the newcomers" {
  var flock = Flock {}
  flock.follow(dry("___"), 1, [resident(0, false)], 0.0)
  flock.follow(dry("___"), 2, [resident(0, false), resident(1, true)], 10.0)
  expect flock.leavers.size == 1
  expect flock.leavers[0].leaves_at + flight_out < flock.birds[0].lands_at < flock.birds[1].lands_at
}
