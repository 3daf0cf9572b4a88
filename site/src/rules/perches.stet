// How tiles weather together. Floors of one kind that lie side by side become one perch.
import ./cliff { Cliff, Place, Tile, columns, every_place }

// Perches and nests are measured in whole units.
pub const units_per_tile = 3

// A stone perch that's longer than this many tiles is broad, and any other is narrow.
pub const longest_narrow = 2

pub type Footing = stone | cave | soil

// What a bird in this tile would stand on.
table footing_of(tile: Tile, below: Tile) -> Footing? {
  :ledge         | _     => :stone
  :air           | :rock => :stone
  :crack         | :rock => :cave
  :air or :crack | :turf => :soil
  _              | _     => none
}

pub fn footing_at(cliff: Cliff, place: Place) -> Footing? {
  if place.is_inside() { footing_of(cliff.at(place), cliff.at(place.below())) } else { none }
}

pub type Shape = shelf | bracket | hollow | cap

// A perch covers the columns from `from` up to `to`, which is left out.
pub data Perch { row: Int, from: Int, to: Int, footing: Footing }

pub fn Perch.first_unit(self) -> Int { @from * units_per_tile }
pub fn Perch.end_unit(self) -> Int { @to * units_per_tile }
pub fn Perch.units(self) -> Int { @end_unit() - @first_unit() }
pub fn Perch.is_narrow(self) -> Bool { @to - @from <= longest_narrow }
pub fn Perch.first_place(self) -> Place { Place { column: @from, row: @row } }

pub fn Perch.holds(self, place: Place) -> Bool { place.row == @row and @from <= place.column < @to }

pub fn Perch.shape(self) -> Shape {
  match @footing {
    :soil => :cap
    :cave => :hollow
    :stone => if @is_narrow() { :bracket } else { :shelf }
  }
}

// A perch has the same floor all along, and stops just where that floor does.
pub spec fn is_perch(cliff: Cliff, perch: Perch) -> Bool {
  0 <= perch.from < perch.to <= columns
    and (every column in perch.from..perch.to {
      footing_at(cliff, Place { column, row: perch.row }) == perch.footing
    })
    and footing_at(cliff, Place { column: perch.from - 1, row: perch.row }) != perch.footing
    and footing_at(cliff, Place { column: perch.to, row: perch.row }) != perch.footing
}

pub fn perch_at(cliff: Cliff, place: Place) -> Perch? {
  claim (result is none) == (footing_at(cliff, place) is none)
  claim if result is some(perch) {
    is_perch(cliff, perch) and perch.row == place.row and perch.from <= place.column < perch.to
  }

  footing = try footing_at(cliff, place)
  row = place.row
  var from = place.column, to = place.column + 1
  while footing_at(cliff, Place { column: from - 1, row }) == footing { from -= 1 }
  while footing_at(cliff, Place { column: to, row }) == footing { to += 1 }

  Perch { row, from, to, footing }
}

// From the sea upward, and from left to right.
pub fn all_perches(cliff: Cliff) -> List<Perch> {
  every_place().filter_map(place => {
    perch = try perch_at(cliff, place)
    if perch.from == place.column { perch } else { none }
  })
}
