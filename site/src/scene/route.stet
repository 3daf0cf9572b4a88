// The curve that a bird flies between the sea and its perch.
import ../rules/approach { Airways }
import ../rules/cliff { Cliff, Place }
import ./geometry { Point, center_of, place_under, point, scene_width, sea_level }

// The points run from the sea to the perch. `lengths` has the distance flown to each.
pub type Route { pub readonly points: List<Point>, lengths: List<F64> }

// Follows the approach that the rules found, but glides straight in wherever the air is open.
// A higher `slope` makes that glide steeper.
pub fn Route.to(airways: Airways, place: Place, landing: Point, slope: F64) -> Route? {
  flight = try airways.flight_to(place)
  var corners: List<Point> = [landing]
  for passed in reverse flight {
    // A bird lands straight from the next tile, unless that's below and it has to round the lip.
    is_skipped = passed == place and flight.size > 1 and flight[flight.size - 2].row == place.row
    if not is_skipped { corners.push(center_of(passed)) }
    if glide_start(airways.cliff, corners[corners.size - 1], slope) is some(start) {
      return Route.through([start] + corners.reversed())
    }
  }

  Route.through([point(center_of(flight[0]).x, sea_level + 30.0)] + corners.reversed())
}

// Where on the water a bird can start from to reach this point in a straight line, if anywhere.
fn glide_start(cliff: Cliff, end: Point, slope: F64) -> Point? {
  seaward = if end.x < scene_width / 2.0 { -1.0 } else { 1.0 }
  drop = sea_level + 30.0 - end.y
  starts = [seaward, -seaward].map(side => end + point(side * drop / slope, drop))
  starts.first_where(start => is_clear(cliff, end, start))
}

// Goes down the line in small stairs, and looks at every corner of each, so as not to miss a crag.
fn is_clear(cliff: Cliff, end: Point, start: Point) -> Bool {
  own_tile = place_under(end)
  steps = ((start - end).length() / 18.0).to_int_clamped(1, 1000)
  stair = (start - end) / F64(steps)
  for step in 0..steps {
    for corner in [point(stair.x, 0.0), point(0.0, stair.y), stair] {
      passed = place_under(end + stair * F64(step) + corner)
      if passed != own_tile and cliff.at(passed) != :air { return false }
    }
  }

  true
}

// Cuts each corner off, and leaves the ends where they are.
fn smoothed(corners: [Point]) -> List<Point> {
  var points: List<Point> = [corners[0]]
  for i in 1..corners.size {
    (from, to) = (corners[i - 1], corners[i])
    cut = min(12.0 / (to - from).length(), 0.25)
    points.extend([from.toward(to, cut), from.toward(to, 1.0 - cut)])
  }

  points + [corners[corners.size - 1]]
}

fn Route.through(corners: [Point]) -> Route {
  points = smoothed(smoothed(corners))
  var lengths: List<F64> = [0.0]
  for i in 1..points.size {
    lengths.push(lengths[i - 1] + (points[i] - points[i - 1]).length())
  }

  Route { points, lengths }
}

// The point at this share of the way in from the sea.
pub fn Route.at(self, share: F64) -> Point {
  distance = share.clamp(0.0, 1.0) * @lengths[@lengths.size - 1]
  next = @lengths.partition_point(length => length < distance).clamp(1, @points.size - 1)
  leg = max(@lengths[next] - @lengths[next - 1], 0.001)
  @points[next - 1].toward(@points[next], (distance - @lengths[next - 1]) / leg)
}
