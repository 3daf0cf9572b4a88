// Sites that pass from parents to their chicks.
import ./families { ancestors }
import ./nests { Nest }
import ./pairs { Pair }
import ./ring_book { RingBook }

// The last site of the pair's parents, if they had died by its first spring.
pub fn inheritance(book: RingBook, pair: Pair) -> Nest? {
  parents = try book.parent_of(pair)
  if parents.is_alive(pair.first_year) { none } else { parents.last_nest() }
}

// The pair's first nest, if that was its inheritance. This is read from the book alone, so it goes
// for a pair that came by the site before there were heirs.
pub fn site_taken_over(book: RingBook, pair: Pair) -> Nest? {
  claim every site: Nest {
    (result == site)
      == (book.parent_of(pair) is some(parents)
        and parents.last_year < pair.first_year
        and parents.last_nest() == site
        and pair.stays.first()?.nest == site)
  }

  site = try inheritance(book, pair)
  if pair.stays.first()?.nest == site { site } else { none }
}

// For how many generations this site has come down to the pair, counting the pair itself.
pub fn generations_at(book: RingBook, pair: Pair, site: Nest) -> Int {
  line = [pair] + ancestors(book, pair)
  heirs = line.find_where(it => site_taken_over(book, it) != site)
    else panic("founders take over nothing")
  heirs + 1
}
