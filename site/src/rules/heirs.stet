// Sites that pass from parents to their chicks.
import ./nests { Nest }
import ./pairs { Pair }
import ./ring_book { RingBook }

// The last site of the pair's parents, if they had died by its first spring.
pub fn inheritance(book: RingBook, pair: Pair) -> Nest? {
  parents = try book.parent_of(pair)
  if parents.is_alive(pair.first_year) { none } else { parents.last_nest() }
}
