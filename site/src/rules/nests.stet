// What each species needs of a nest site.
import json { Json }
import ./approach { Airways }
import ./cliff { Cliff, Place, columns, rows }
import ./perches { Footing, Perch, footing_at, perch_at, units_per_tile }

// Waves wash over the rows below this one.
pub const lowest_dry_row = 2

pub table Species | nest_units: Int {
  guillemot       | 1
  kittiwake       | 3
  puffin          | 2
}

pub fn Species.likes(self, perch: Perch) -> Bool {
  match self {
    :guillemot => perch.footing != :soil and not perch.is_narrow()
    :kittiwake => perch.footing != :soil and perch.is_narrow()
    :puffin => perch.footing == :soil
  }
}

pub const units_across = columns * units_per_tile

pub type Row = Int where 0 <= it < rows
pub type Unit = Int where 0 <= it < units_across

// A nest is measured from the left of the grid, so it stays put when its ledge grows or shrinks.
pub data Nest { species: Species, row: Row, start: Unit }

pub Nest is Json

pub fn Nest.end(self) -> Int { @start + @species.nest_units }
pub fn Nest.place(self) -> Place { Place { column: @start / units_per_tile, row: @row } }

pub fn Nest.overlaps(self, other: Nest) -> Bool {
  claim result
    == (@row == other.row and any unit in @start..@end() { other.start <= unit < other.end() })

  @row == other.row and @start < other.end() and other.start < @end()
}

// The square of the distance between two nests of one species, in units.
pub fn Nest.distance(self, other: Nest) -> Int {
  across = @start - other.start
  up = (@row - other.row) * units_per_tile
  across * across + up * up
}

pub type Flaw = no_floor | awash | no_approach | wrong_perch | too_short

// What keeps every species away from a floor in this place, if anything does.
pub fn place_flaw(airways: Airways, place: Place) -> Flaw? {
  if place.row < lowest_dry_row { return :awash }
  if not airways.reaches(place) { return :no_approach }
  none
}

pub fn flaw(airways: Airways, nest: Nest) -> Flaw? {
  perch = perch_at(airways.cliff, nest.place()) else return :no_floor
  if not nest.species.likes(perch) { return :wrong_perch }
  if nest.end() > perch.end_unit() { return :too_short }
  place_flaw(airways, nest.place())
}

pub fn suits(airways: Airways, nest: Nest) -> Bool {
  claim result == meets_needs(airways, nest)

  flaw(airways, nest) is none
}

// The same rule from the bird's side, without perches. The nest is dry, and a bird can fly to it.
// No unit of it hangs over an edge or onto another kind of floor, and that floor is the bird's
// kind.
pub spec fn meets_needs(airways: Airways, nest: Nest) -> Bool {
  footing = footing_at(airways.cliff, nest.place()) else return false
  is_broad = is_one_of_three(airways.cliff, nest.place(), footing)
  nest.row >= 2
    and airways.reaches(nest.place())
    and (every unit in nest.start..nest.end() {
      footing_at(airways.cliff, Place { column: unit / 3, row: nest.row }) == footing
    })
    and match nest.species {
      :guillemot => footing != :soil and is_broad
      :kittiwake => footing != :soil and not is_broad
      :puffin => footing == :soil
    }
}

spec fn is_one_of_three(cliff: Cliff, place: Place, footing: Footing) -> Bool {
  has_left = footing_at(cliff, place.left()) == footing
  has_right = footing_at(cliff, place.right()) == footing
  (has_left and has_right)
    or (has_left and footing_at(cliff, place.left().left()) == footing)
    or (has_right and footing_at(cliff, place.right().right()) == footing)
}

// Every nest of this species that would suit the cliff if it were the only one there.
pub fn suitable_nests(airways: Airways, species: Species) -> List<Nest> {
  claim every nest: Nest {
    result.has(nest) == (nest.species == species and suits(airways, nest))
  }

  candidates = List.filled_by(rows * units_across, i => Nest {
    species,
    row: i / units_across,
    start: i % units_across,
  })

  prove every nest: Nest {
    if nest.species == species { candidates[nest.row * units_across + nest.start] == nest }
  }

  candidates.filter(nest => suits(airways, nest))
}
