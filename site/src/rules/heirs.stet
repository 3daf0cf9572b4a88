// Sites that pass from parents to their chicks: an heir's turn among the newcomers, and telling
// afterward which pairs took a site over.
import ./families { ancestors }
import ./nests { Nest, Species }
import ./pairs { Pair }
import ./ring_book { RingBook }
import ./turns { Turn }

// The last site of the pair's parents, if they had died by its first spring.
fn inheritance(book: RingBook, pair: Pair) -> Nest? {
  parents = try book.parent_of(pair)
  if parents.is_alive(pair.first_year) { none } else { parents.last_nest() }
}

// Even an heir takes only a space that's on offer. While its site isn't one, it's an ordinary
// chick.
pub fn heirs_turn(book: RingBook, waiting: [Pair], species: Species, offered: [Nest]) -> Turn? {
  claim if result is some(turn) { turn.is_among(waiting, species, offered) }
  claim puts_heirs_first(result, book, waiting, species, offered)

  var turns = List<Turn>()
  for index, chick in waiting {
    invariant every turn in turns {
      turn.is_among(waiting, species, offered)
        and inheritance(book, waiting[turn.index]) == turn.space
    }

    invariant every j in 0..index {
      if waiting[j].species == species
          and inheritance(book, waiting[j]) is some(site)
          and offered.has(site) {
        any turn in turns { turn.index == j }
      }
    }

    if chick.species == species and inheritance(book, chick) is some(space) and offered.has(space) {
      turns.push(Turn { index, space })
    }
  }

  turns.min_by(turn => waiting[turn.index].parent else never)
}

// While any heir's site is on offer, the earliest such heir goes next, and takes its own site.
pub spec fn puts_heirs_first(
  next: Turn?,
  book: RingBook,
  waiting: [Pair],
  species: Species,
  offered: [Nest],
) -> Bool {
  every heir in waiting {
    if heir.species == species and inheritance(book, heir) is some(site) and offered.has(site) {
      next is some(turn)
        and waiting.get(turn.index) is some(it)
        and outranks(book, it, turn.space, heir)
    }
  }
}

// If `later` is an heir to the site that the pair took, then so is the pair, and it had the right
// to go first.
pub spec fn gave_way(book: RingBook, pair: Pair, taken: Nest?, later: Pair) -> Bool {
  if taken is some(site) and later.species == pair.species and inheritance(book, later) == site {
    outranks(book, pair, site, later)
  }
}

spec fn outranks(book: RingBook, pair: Pair, site: Nest, heir: Pair) -> Bool {
  inheritance(book, pair) == site and (pair.parent else -1) <= (heir.parent else -1)
}

// The pair's first nest, if that was its inheritance. This is read from the book alone, so it goes
// for a pair that came by the site before there were heirs.
pub fn site_taken_over(book: RingBook, pair: Pair) -> Nest? {
  claim every site: Nest {
    (result == site)
      == (book.parent_of(pair) is some(parents)
        and parents.last_year < pair.first_year
        and parents.last_nest() == site
        and pair.stays.first()?.nest == site)
  }

  site = try inheritance(book, pair)
  if pair.stays.first()?.nest == site { site } else { none }
}

// For how many generations this site has come down to the pair, counting the pair itself.
pub fn generations_at(book: RingBook, pair: Pair, site: Nest) -> Int {
  line = [pair] + ancestors(book, pair)
  heirs = line.find_where(it => site_taken_over(book, it) != site)
    else panic("founders take over nothing")
  heirs + 1
}
