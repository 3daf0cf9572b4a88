// The sea stack: a grid of tiles, seen from a boat.
import json { Json }

pub const columns = 28
pub const rows = 19
pub const tile_count = columns * rows

// Birds can fly through a tile that's open. A ledge or a crack is cut back into the face, so it is.
pub table Tile | letter: Char | is_open: Bool {
  air          | '.'          | true
  rock         | '#'          | false
  ledge        | '_'          | true
  crack        | ':'          | true
  turf         | '"'          | false
}

// Row 0 stands in the sea, and rows count upward. A place may be outside the grid.
pub data Place { column: Int, row: Int }

pub fn Place.is_inside(self) -> Bool { 0 <= @column < columns and 0 <= @row < rows }

// The top row is kept for the birds that stand on the highest tiles.
pub fn Place.is_buildable(self) -> Bool { @is_inside() and @row < rows - 1 }

pub fn Place.left(self) -> Place { Place { column: @column - 1, row: @row } }
pub fn Place.right(self) -> Place { Place { column: @column + 1, row: @row } }
pub fn Place.above(self) -> Place { Place { column: @column, row: @row + 1 } }
pub fn Place.below(self) -> Place { Place { column: @column, row: @row - 1 } }
pub fn Place.neighbors(self) -> [Place; 4] { [@left(), @right(), @above(), @below()] }

// Where a place that's inside the grid comes in a list with an item for each tile.
pub fn Place.index(self) -> Int { @row * columns + @column }

pub fn Place.at_index(index: Int) -> Place {
  Place { column: index % columns, row: index / columns }
}

pub fn every_place() -> List<Place> {
  claim every place: Place { result.has(place) == place.is_inside() }

  places = List.filled_by(tile_count, index => Place.at_index(index))
  prove every place: Place {
    if place.is_inside() { places[place.index()] == place }
  }

  places
}

pub type Cliff { tiles: List<Tile> } where tiles.size == tile_count

pub Cliff is Json

pub fn Cliff.new() -> Cliff { Cliff { tiles: List.filled(tile_count, Tile.air) } }

// Reads a picture that has a letter for each tile. Its last line is row 0.
pub fn Cliff.from_picture(picture: Str) -> Cliff {
  var cliff = Cliff()
  for row, line in picture.lines().reversed() {
    for column, letter in line.bytes {
      tile = Tile.all.first_where(it => it.letter == Char(letter)) else panic("not a tile's letter")
      cliff.set(Place { column, row }, tile)
    }
  }

  cliff
}

// There's only air outside the grid.
pub fn Cliff.at(self, place: Place) -> Tile {
  if place.is_inside() { @tiles[place.index()] } else { :air }
}

fn Cliff.set(edit self, place: Place, tile: Tile) {
  require place.is_inside()

  @tiles[place.index()] = tile
}

// Where a tile that's let go at this place comes to rest. It drops until it touches the stack or
// reaches the sea.
pub fn Cliff.resting_place(self, place: Place) -> Place {
  var resting = place
  while resting.row > 0 and @is_in_midair(resting) { resting = resting.below() }

  resting
}

fn Cliff.is_in_midair(self, place: Place) -> Bool {
  @at(place) == :air and place.neighbors().all(neighbor => @at(neighbor) == :air)
}

// The place that laying this tile would change, or none if it would change nothing. Air is laid to
// take a tile away, and a crack needs something to be cut into.
pub fn Cliff.target(self, place: Place, tile: Tile) -> Place? {
  if not place.is_buildable() or @at(place) == tile { return none }
  if tile == :crack and @at(place) == :air { return none }
  @resting_place(place)
}

// Lays a tile. Any that this leaves with nothing to hold them up fall into the sea.
pub fn Cliff.lay(edit self, place: Place, tile: Tile) {
  @set(@target(place, tile) else return, tile)
  if tile != :air { return }
  for loose in @loose_places() { @set(loose, :air) }
}

// The tiles that aren't joined to the sea bed, side to side, by other tiles.
fn Cliff.loose_places(self) -> List<Place> {
  var held = Set<Place>()
  var to_visit = every_place().filter(place => place.row == 0)
  while to_visit.pop() is some(place) {
    if @at(place) == :air or held.has(place) { continue }
    held.add(place)
    to_visit.extend(place.neighbors())
  }

  every_place().filter(place => @at(place) != :air and not held.has(place))
}
