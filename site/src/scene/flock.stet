// When each bird flies in and out. This only stages what the rules have already decided.
import ../rules/approach { Airways }
import ../rules/colony { Resident }
import ./geometry { body_of, noise }
import ./route { Route }

// All times are in seconds.
pub const flight_in = 2.2
pub const flight_out = 1.4

pub data Bird { resident: Resident, route: Route, lands_at: F64 }
pub data Leaver { bird: Bird, leaves_at: F64 }

// `spring_began` is when the birds of the year before flew off.
pub data Flock {
  year: Int? = none,
  spring_began: F64 = -100.0,
  birds: List<Bird> = [],
  leavers: List<Leaver> = [],
}

// A flock that came in long ago.
pub fn Flock.settled(airways: Airways, year: Int, residents: [Resident]) -> Flock {
  var flock = Flock {}
  flock.follow(airways, year, residents, -100.0)
  flock
}

// Sends off the birds that are no longer residents, and brings in the new ones. When the year turns
// they all go to sea. Those with old sites come back first, and then the newcomers.
pub fn Flock.follow(edit self, airways: Airways, year: Int, residents: [Resident], now: F64) {
  is_opening = @year is none
  is_new_year = not is_opening and @year != year
  if is_new_year { @spring_began = now }
  @year = year

  var present = Map.of(@birds, bird => (bird.resident.id, bird))
  @birds.clear()
  for resident in residents {
    staying = if is_new_year { none } else { present.swap_remove(resident.id) }
    lands_at = staying?.lands_at else now + delay(resident, is_opening, is_new_year)
    route = route_of(airways, resident) else panic("a resident's site has an approach")
    @birds.push(Bird { resident, route, lands_at })
  }

  @leavers.retain(leaver => now < leaver.leaves_at + flight_out)
  for id, bird in present {
    if bird.lands_at <= now {
      @leavers.push(Leaver { bird, leaves_at: now + 0.4 * noise(id, 6) })
    }
  }
}

fn delay(resident: Resident, is_opening: Bool, is_new_year: Bool) -> F64 {
  share = noise(resident.id, 7)
  if is_opening {
    return if resident.is_newcomer { 1.0 + 2.0 * share } else { -100.0 }
  }

  if not is_new_year { return flight_in + 0.4 * share }
  flight_in + 1.1 * share + (if resident.is_newcomer { 1.7 } else { 0.6 })
}

fn route_of(airways: Airways, resident: Resident) -> Route? {
  Route.to(
    airways,
    resident.nest.place(),
    body_of(resident.nest),
    0.3 + 0.4 * noise(resident.id, 8),
  )
}
