// The colony, as it's saved. The rest of this module is in three parts: spring.stet passes a year,
// past.stet looks back at one, and residents.stet counts the birds for the journal.
part past, residents, spring

import json { Json }
import ./approach { Airways }
import ./census { Census }
import ./cliff { Cliff }
import ./family_colors { FamilyColors, colors_for }
import ./nests { Nest, Species, meets_needs, suitable_nests, suits }
import ./pairs { Pair }
import ./ring_book { RingBook, is_cut_from, is_in_order_of_arrival, years_remembered }
import ./sites { Sites }

// The same seed and the same cliffs give the same history. Year 0 is before the first spring.
pub type Colony {
  pub readonly seed: u32,
  pub readonly year: Int,
  pub readonly sites: Sites,
  pub readonly book: RingBook,
  pub readonly censuses: List<Census>,
  pub readonly colors: FamilyColors = Map(),
  // The cliff as each of the latest springs found it, with this year's last.
  pub readonly cliffs: List<Cliff> = [],
}
  // Every nest belongs to a living pair of its species, and the book has each living pair at the
  // nest that's theirs, or at none. A saved colony that breaks one of these claims is refused.
  claim every id, nest in @sites.nests {
    @book.pairs.get(id) is some(pair) and pair.species == nest.species and pair.is_alive(@year)
  }
  claim every id, pair in @book.pairs {
    not pair.is_alive(@year) or pair.is_at(@sites.nests.get(id))
  }
  // Nothing is dated before the first spring, or in a year that hasn't come.
  claim @year >= 0 and every census in @censuses { 1 <= census.year <= @year }
  claim every _, pair in @book.pairs { pair.is_dated_by(@year) }
  claim @cliffs.size <= min(@year, years_remembered)
  claim every method { @book.follows(old @book) }

pub Colony is Json

pub fn Colony.new(seed: u32) -> Colony {
  Colony { seed, year: 0, sites: Sites(), book: RingBook(), censuses: [] }
}

pub fn Colony.latest_census(self) -> Census { @censuses.last() else Census { year: @year } }

// Gives a color to each family that has none, and drops those of the families that are forgotten.
pub fn Colony.color_families(edit self) { @colors = colors_for(@book, @colors) }
