// The scene's own coordinates. The grid's top left corner is the origin, and y points down.
import ../rules/cliff { Place, columns, rows }
import ../rules/nests { Nest }
import ../rules/perches { units_per_tile }

pub const tile_size = 36.0
pub const unit_size = tile_size / F64(units_per_tile)

pub const scene_width = F64(columns) * tile_size
pub const sea_level = F64(rows) * tile_size - 12.0
pub const scene_height = sea_level + 64.0
pub const horizon = sea_level - 112.0

pub data Point { x: F64 = 0.0, y: F64 = 0.0 }
pub Point is vector

pub fn point(x: F64, y: F64) -> Point { Point { x, y } }
pub fn Point.length(self) -> F64 { @x.hypot(@y) }
pub fn Point.toward(self, other: Point, share: F64) -> Point { self + (other - self) * share }

pub fn left_of(column: Int) -> F64 { F64(column) * tile_size }
pub fn floor_of(row: Int) -> F64 { F64(rows - row) * tile_size }

pub fn center_of(place: Place) -> Point {
  point(left_of(place.column) + tile_size / 2.0, floor_of(place.row) - tile_size / 2.0)
}

pub fn place_under(at: Point) -> Place {
  Place {
    column: (at.x / tile_size).floor().to_int_clamped(-1000, 1000),
    row: rows - 1 - (at.y / tile_size).floor().to_int_clamped(-1000, 1000),
  }
}

// The middle of a nest, on its floor.
pub fn foot_of(nest: Nest) -> Point {
  point(F64(nest.start + nest.end()) / 2.0 * unit_size, floor_of(nest.row))
}

// The middle of the bird that stands on a nest.
pub fn body_of(nest: Nest) -> Point { foot_of(nest) - point(0.0, 13.0) }

// A number from 0 to 1 that looks random, but is the same each time. It keeps a stone or a tuft of
// grass in its place when the cliff is painted again.
pub fn noise(a: Int, b: Int = 0, c: Int = 0) -> F64 {
  mixed = (F64(a) * 12.9898 + F64(b) * 78.233 + F64(c) * 37.719 + 1.0).sin() * 43758.5453
  mixed - mixed.floor()
}

// The same, from -1 to 1.
pub fn jitter(a: Int, b: Int = 0, c: Int = 0) -> F64 { noise(a, b, c) * 2.0 - 1.0 }
