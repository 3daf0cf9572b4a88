// Which tiles have a clear approach from the sea. Birds come in low over the water, and from there
// they fly level or climb. They never dive, so a pit that's open only to the sky is out of reach.
import ./cliff { Cliff, Place, columns, every_place }

// This is the rule. The rest of the file is a quick way to find such flights.
pub spec fn is_flight(cliff: Cliff, path: [Place]) -> Bool {
  path.size > 0
    and is_by_the_sea(path[0])
    and (every place in path { place.is_inside() and cliff.at(place).is_open })
    and (every i in 1..path.size { is_wingbeat(path[i - 1], path[i]) })
}

spec fn is_wingbeat(from: Place, to: Place) -> Bool {
  (to.row == from.row and (to.column == from.column + 1 or to.column == from.column - 1))
    or (to.row == from.row + 1 and to.column == from.column)
}

// The sea runs along the bottom of the grid, and on past both of its sides.
fn is_by_the_sea(place: Place) -> Bool {
  place.row == 0 or place.column == 0 or place.column == columns - 1
}

// `lengths` has, for each tile that a flight can reach, the number of tiles in such a flight.
pub type Airways { pub readonly cliff: Cliff, lengths: Map<Place, Int> }
  claim is_sound(@cliff, @lengths)
  claim every place: Place {
    if is_next_to_reached(@cliff, @lengths, place) { @lengths.has(place) }
  }

spec fn is_sound(cliff: Cliff, lengths: Map<Place, Int>) -> Bool {
  every place, length in lengths { length >= 1 and extends(cliff, lengths, place, length) }
}

// Whether a flight of this length can end here, given the shorter ones that are known.
fn extends(cliff: Cliff, lengths: Map<Place, Int>, place: Place, length: Int) -> Bool {
  place.is_inside()
    and cliff.at(place).is_open
    and (is_by_the_sea(place) or step_back(lengths, place, length) is not none)
}

// A tile from which a bird can come to this one, and which has a flight shorter than `length`.
fn step_back(lengths: Map<Place, Int>, place: Place, length: Int) -> Place? {
  if is_shorter(lengths, place.below(), length) { return place.below() }
  if is_shorter(lengths, place.left(), length) { return place.left() }
  if is_shorter(lengths, place.right(), length) { return place.right() }
  none
}

fn is_shorter(lengths: Map<Place, Int>, place: Place, length: Int) -> Bool {
  lengths.get(place) is some(known) and known < length
}

spec fn is_next_to_reached(cliff: Cliff, lengths: Map<Place, Int>, place: Place) -> Bool {
  place.is_inside()
    and cliff.at(place).is_open
    and (is_by_the_sea(place)
      or lengths.has(place.below())
      or lengths.has(place.left())
      or lengths.has(place.right()))
}

// Spreads in from the sea, one tile further in each round, until a round finds nothing new.
pub fn Airways.new(cliff: Cliff) -> Airways {
  claim identical(result.cliff, cliff)

  var lengths = Map<Place, Int>(), length = 1
  loop {
    invariant length >= 1 and is_sound(cliff, lengths)
    invariant every _, known in lengths { known < length }

    found = next_round(cliff, lengths, length)
    if found.is_empty() { return Airways { cliff, lengths } }
    for place in found {
      invariant every other in found { extends(cliff, lengths, other, length) }

      if not lengths.has(place) { record(cliff, edit lengths, place, length) }
    }

    length += 1
  }
}

fn record(cliff: Cliff, edit lengths: Map<Place, Int>, place: Place, length: Int) {
  proved require is_sound(cliff, lengths) and length >= 1
  proved require not lengths.has(place) and extends(cliff, lengths, place, length)
  claim is_sound(cliff, lengths)

  lengths[place] = length
}

fn next_round(cliff: Cliff, lengths: Map<Place, Int>, length: Int) -> List<Place> {
  claim every place: Place {
    result.has(place) == (extends(cliff, lengths, place, length) and not lengths.has(place))
  }

  every_place().filter(place => not lengths.has(place) and extends(cliff, lengths, place, length))
}

pub fn Airways.reaches(self, place: Place) -> Bool { @lengths.has(place) }

// A flight from the sea to this place, if there is one.
pub fn Airways.flight_to(self, place: Place) -> List<Place>? {
  claim (result is not none) == @reaches(place)
  claim if result is some(path) { is_flight(@cliff, path) and path.last() == place }

  if not @reaches(place) { return none }
  var path: List<Place> = [place]
  while not is_by_the_sea(path[0]) {
    invariant path.size > 0 and path.last() == place

    path.insert(0, step_back(@lengths, path[0], @lengths[path[0]]) else never)
  }

  path
}

// No flight is overlooked: wherever one ends is a place that's reached.
pub proof fn every_flight_is_found(airways: Airways, path: [Place]) {
  require is_flight(airways.cliff, path)
  claim airways.reaches(path[path.size - 1])

  if path.size > 1 { every_flight_is_found(airways, path[..path.size - 1]) }
}
