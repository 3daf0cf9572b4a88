// The second half of a spring, which is the newcomers' turns. Family decides who goes next, and to
// which of the spaces on offer. Heirs go first of all, as heirs.stet says.
import ./approach { Airways }
import ./fairness { gave_a_fair_turn, stays_fair }
import ./heirs { gave_way, heirs_turn, puts_heirs_first }
import ./nests { Nest, Species, suits }
import ./pairs { Pair }
import ./ring_book { RingBook }
import ./sites { Sites }
import ./turns { Nearest, Turn, nearest_to, on_offer, preference, take_turn }

// Strangers go before the chicks until this many families of their species have nests.
const enough_families = 4

// The nests of one species, by family.
type FamilyNests = Map<Int, List<Nest>>

// Gives out sites, and returns the newcomers in the order of their turns, with ids in that order.
// Those that found no room are among them.
pub fn settle_newcomers(
  edit sites: Sites,
  book: RingBook,
  airways: Airways,
  newcomers: [Pair],
) -> List<Pair> {
  proved require every id, _ in sites.nests { book.pairs.has(id) }
  claim is_numbered_from(book.next_id, result, newcomers)
  claim every pair in newcomers {
    any it in result { it.species == pair.species }
  }

  // No settled pair is moved, and every new nest is a newcomer's, on a site that suits it.
  claim only_adds(old sites, sites, airways, result)

  // Family never draws a newcomer away from the spaces nearest its own kind.
  claim every pair in result {
    gave_a_fair_turn(sites, book, airways, pair.id, pair.species)
  }

  claim stays_fair(sites, old sites, book, airways, book.next_id)

  // Nobody gets in first to an heir's very site, but an heir to it whose parents came no later.
  claim every j, later in result {
    every i in 0..j {
      gave_way(book, result[i], sites.nests.get(result[i].id), later)
    }
  }

  var waiting = newcomers.sorted_by(pair => Int(pair.species)), arrived = List<Pair>()
  var vacancies = sites.vacancies(airways)
  var families = Species.all.map(species => nests_by_family(sites, book, species))
  while waiting.first()?.species is some(species) {
    invariant every space: Nest { vacancies.has(space) == sites.is_vacant(airways, space) }
    invariant every pair in waiting { newcomers.has(pair) }
    invariant every pair in newcomers {
      waiting.has(pair) or any it in arrived { it.species == pair.species }
    }

    invariant is_numbered_from(book.next_id, arrived, newcomers)
    invariant every id, _ in sites.nests { id < book.next_id + arrived.size }
    invariant only_adds(old sites, sites, airways, arrived)
    invariant every pair in arrived {
      gave_a_fair_turn(sites, book, airways, pair.id, pair.species)
    }

    invariant stays_fair(sites, old sites, book, airways, book.next_id)
    invariant every pair in arrived {
      every later in waiting { gave_way(book, pair, sites.nests.get(pair.id), later) }
    }

    invariant every j, later in arrived {
      every i in 0..j {
        gave_way(book, arrived[i], sites.nests.get(arrived[i].id), later)
      }
    }

    id = book.next_id + arrived.size
    offered = on_offer(sites, airways, vacancies, species)
    turn = next_turn(book, waiting, species, families[Int(species)], offered)
    take_turn(edit sites, edit vacancies, book, airways, id, species, turn?.space)
    pair = renumbered(waiting.remove(turn?.index else 0), id)
    prove pair.species == species
    if turn?.space is some(chosen) {
      // Strangers have no family number yet, and their id is above all that are in use.
      family = if pair.parent is none { pair.id } else { pair.family }
      families[Int(species)].get_or_insert(family, []).push(chosen)
    }

    arrived.push(pair)
  }

  arrived
}

fn renumbered(take pair: Pair, id: Int) -> Pair {
  claim result.id == id and result.is_renumbered(old pair)

  Pair { ..pair, id }
}

// Each of these is one of the newcomers, with a new id.
spec fn is_numbered_from(first_id: Int, arrived: [Pair], newcomers: [Pair]) -> Bool {
  every i, pair in arrived {
    pair.id == first_id + i and any it in newcomers { pair.is_renumbered(it) }
  }
}

spec fn only_adds(earlier: Sites, sites: Sites, airways: Airways, arrived: [Pair]) -> Bool {
  (every id, nest in earlier.nests { sites.nests.get(id) == nest })
    and every id, nest in sites.nests {
      earlier.nests.has(id)
        or (suits(airways, nest)
          and any it in arrived { it.id == id and it.species == nest.species })
    }
}

fn nests_by_family(sites: Sites, book: RingBook, species: Species) -> FamilyNests {
  var families = FamilyNests()
  for id, nest in sites.nests {
    if nest.species == species { families.get_or_insert(book.pairs[id].family, []).push(nest) }
  }

  families
}

// It's nobody's turn if nothing is on offer.
fn next_turn(
  book: RingBook,
  waiting: [Pair],
  species: Species,
  families: FamilyNests,
  offered: [Nest],
) -> Turn? {
  claim if result is some(turn) { turn.is_among(waiting, species, offered) }
  claim result is not none or offered.is_empty() or every it in waiting { it.species != species }
  claim puts_heirs_first(result, book, waiting, species, offered)

  if offered.is_empty() { return none }
  if heirs_turn(book, waiting, species, offered) is some(turn) { return turn }
  strangers = strangers_turn(waiting, species, offered)
  if strangers is not none and families.size < enough_families { return strangers }
  chicks_turn(book, waiting, species, families, offered) else strangers
}

fn strangers_turn(waiting: [Pair], species: Species, offered: [Nest]) -> Turn? {
  Turn {
    index: try waiting.find_where(pair => pair.species == species and pair.parent is none),
    space: try offered.min_by(space => preference(space, none)),
  }
}

// Each chick bids for its own best space, and the bid with the least rank wins.
data Bid { turn: Turn, rank: (Int, (Int, Int, Int), Int) }

fn chicks_turn(
  book: RingBook,
  waiting: [Pair],
  species: Species,
  families: FamilyNests,
  offered: [Nest],
) -> Turn? {
  proved require not offered.is_empty()
  claim if result is some(turn) { turn.is_among(waiting, species, offered) }
  claim result is not none or every it in waiting { it.species != species or it.parent is none }

  // A large family has hundreds of chicks, so its nests are measured just once.
  var by_family = Map<Int, Nearest>()
  for family, nests in families {
    invariant every _, it in by_family {
      not it.spaces.is_empty() and every space in it.spaces { offered.has(space) }
    }

    by_family[family] = nearest_to(offered, nests)
  }

  var bids = List<Bid>()
  for index, chick in waiting {
    invariant every bid in bids { bid.turn.is_among(waiting, species, offered) }
    invariant not bids.is_empty()
      or every j in 0..index { waiting[j].species != species or waiting[j].parent is none }

    if chick.species != species { continue }
    parents = book.pairs[chick.parent else continue]
    home = parents.last_nest()
    nearest = by_family.get(chick.family) else nearest_to(offered, [home].filter_map(it => it))
    space = nearest.spaces.min_by(it => preference(it, home)) else continue
    rank = (nearest.distance, preference(space, home), parents.id)
    bids.push(Bid { turn: Turn { index, space }, rank })
  }

  bids.min_by(bid => bid.rank)?.turn
}
