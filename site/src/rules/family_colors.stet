// The color that a family is given at its founding.
import json { Json }
import ./pairs { Pair }
import ./ring_book { RingBook, years_at_sea }

// Each is plainly unlike the others, even on a band that's one guillemot wide.
pub table FamilyColor | css: Literal {
  red                 | "#e0282e"
  cyan                | "#4fe3f0"
  yellow              | "#fff23a"
  blue                | "#2f5fe8"
  green               | "#27ad45"
  magenta             | "#e858e0"
  orange              | "#ff8c10"
  white               | "#fafafa"
}

pub FamilyColor is Json

// By family number.
pub type FamilyColors = Map<Int, FamilyColor>

// A color for each family in the book. Those that were given one keep it, and the rest choose in
// the order of their founding.
pub fn colors_for(book: RingBook, given: FamilyColors) -> FamilyColors {
  var colors = FamilyColors()
  for _, pair in book.pairs {
    if colors.has(pair.family) { continue }
    colors[pair.family] = given.get(pair.family) else new_color(book, colors, pair)
  }

  colors
}

// The color that the fewest living pairs of the founder's species have. Of those that tie, it
// avoids one that a chick at sea could bring back, and then those of the other species.
fn new_color(book: RingBook, colors: FamilyColors, founder: Pair) -> FamilyColor {
  year = founder.first_year
  recent = book.pairs.values().filter(pair => pair.is_alive(year - years_at_sea))
  FamilyColor.all.min_by(color => {
    wearers = recent.filter(pair => colors.get(pair.family) == color)
    own_kind = wearers.filter(pair => pair.species == founder.species)
    (own_kind.count(pair => pair.first_year <= year <= pair.last_year), own_kind.size, wearers.size)
  }) else never
}
