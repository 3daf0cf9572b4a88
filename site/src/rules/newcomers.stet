// The newcomers' turns. Family decides who goes next, and to which of the spaces on offer.
import ./approach { Airways }
import ./nests { Nest, Species }
import ./pairs { Pair }
import ./ring_book { RingBook }
import ./sites { Nearest, Sites, nearest_to, preference }

// Strangers go before the chicks until this many families of their species have nests.
const enough_families = 4

// The nests of one species, by family.
type FamilyNests = Map<Int, List<Nest>>

// The newcomer at this index takes this space.
data Turn { index: Int, space: Nest }

// Gives out sites, and returns the newcomers in the order of their turns, with ids in that order.
// Those that found no room are among them.
pub fn settle_newcomers(
  edit sites: Sites,
  airways: Airways,
  book: RingBook,
  newcomers: [Pair],
) -> List<Pair> {
  var waiting = newcomers.sorted_by(pair => Int(pair.species)), arrived = List<Pair>()
  var vacancies = sites.vacancies(airways)
  var families = Species.all.map(species => nests_by_family(sites, book, species))
  while waiting.first()?.species is some(species) {
    offered = sites.on_offer(airways, vacancies, species)
    rivals = waiting[..waiting.count(pair => pair.species == species)]
    turn = next_turn(book, rivals, families[Int(species)], offered)
    pair = Pair { ..waiting.remove(turn?.index else 0), id: book.next_id + arrived.size }
    if turn?.space is some(chosen) {
      sites.settle(pair.id, chosen)
      vacancies.retain(space => not chosen.overlaps(space))

      // Strangers have no family number yet, and their id is above all that are in use.
      family = if pair.parent is none { pair.id } else { pair.family }
      families[Int(species)].get_or_insert(family, []).push(chosen)
    }

    arrived.push(pair)
  }

  arrived
}

fn nests_by_family(sites: Sites, book: RingBook, species: Species) -> FamilyNests {
  var families = FamilyNests()
  for id, nest in sites.nests {
    if nest.species == species { families.get_or_insert(book.pairs[id].family, []).push(nest) }
  }

  families
}

// The rivals are all of one species. It's nobody's turn if nothing is on offer.
fn next_turn(book: RingBook, rivals: [Pair], families: FamilyNests, offered: [Nest]) -> Turn? {
  if offered.is_empty() { return none }
  strangers = strangers_turn(rivals, offered)
  if strangers is not none and families.size < enough_families { return strangers }
  chicks_turn(book, rivals, families, offered) else strangers
}

fn strangers_turn(rivals: [Pair], offered: [Nest]) -> Turn? {
  Turn {
    index: try rivals.find_where(pair => pair.parent is none),
    space: try offered.min_by(space => preference(space, none)),
  }
}

// Each chick bids for its own best space, and the bid with the least rank wins.
data Bid { turn: Turn, rank: (Int, (Int, Int, Int), Int) }

fn chicks_turn(book: RingBook, rivals: [Pair], families: FamilyNests, offered: [Nest]) -> Turn? {
  // A large family has hundreds of chicks, so its nests are measured just once.
  var by_family = Map<Int, Nearest>()
  for family, nests in families { by_family[family] = nearest_to(offered, nests) }

  var bids = List<Bid>()
  for index, chick in rivals {
    parents = book.parent_of(chick) else continue
    home = parents.last_nest()
    nearest = by_family.get(chick.family) else nearest_to(offered, [home].filter_map(it => it))
    space = nearest.spaces.min_by(it => preference(it, home)) else continue
    rank = (nearest.distance, preference(space, home), parents.id)
    bids.push(Bid { turn: Turn { index, space }, rank })
  }

  bids.min_by(bid => bid.rank)?.turn
}
