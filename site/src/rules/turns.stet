// Taking a turn, which is how any pair gets a new site. It's offered the fitting spaces nearest its
// own kind, and takes one of them.
import ./approach { Airways }
import ./fairness { an_offer_is_fair, gave_a_fair_turn, offers, stays_fair, was_there }
import ./nests { Nest, Species }
import ./pairs { Pair }
import ./ring_book { RingBook }
import ./sites { Sites }

// The fitting spaces that are nearest to this species. Whoever needs a site takes one of these.
pub fn on_offer(sites: Sites, airways: Airways, vacancies: [Nest], species: Species) -> List<Nest> {
  proved require every space: Nest { vacancies.has(space) == sites.is_vacant(airways, space) }
  claim result.is_empty() == every space: Nest { not sites.fits(airways, species, space) }
  claim every space in result { offers(sites, airways, species, space) }

  spaces = vacancies.filter(space => space.species == species)
  if spaces.is_empty() { return [] }
  nearest_to(spaces, sites.nests.values().filter(nest => nest.species == species)).spaces
}

// The least is the best: the nearest to home, then the highest, and then the leftmost.
pub fn preference(space: Nest, home: Nest?) -> (Int, Int, Int) {
  (home.map(it => space.distance(it)) else 0, -space.row, space.start)
}

// Of the pairs that are waiting, the one at this index goes next, and takes this space.
pub data Turn { index: Int, space: Nest }

pub spec fn Turn.is_among(self, waiting: [Pair], species: Species, offered: [Nest]) -> Bool {
  0 <= @index < waiting.size and waiting[@index].species == species and offered.has(@space)
}

// The pair with this id takes the space that it chose, if there was one to choose. The vacancies
// are found once for many turns, so each turn keeps them up to date.
pub fn take_turn(
  edit sites: Sites,
  edit vacancies: List<Nest>,
  book: RingBook,
  airways: Airways,
  id: Int,
  species: Species,
  choice: Nest?,
) {
  proved require every space: Nest { vacancies.has(space) == sites.is_vacant(airways, space) }
  proved require not sites.nests.has(id) and (choice is none or choice != book.old_site(id))
  proved require every other, _ in sites.nests { was_there(sites, book, other, id) }
  proved require match choice {
    some(it) => offers(sites, airways, species, it)
    none => every space: Nest { not sites.fits(airways, species, space) }
  }

  claim every space: Nest { vacancies.has(space) == sites.is_vacant(airways, space) }
  claim sites.nests.get(id) == choice
  claim every other: Int {
    other == id or sites.nests.get(other) == (old sites).nests.get(other)
  }

  claim gave_a_fair_turn(sites, book, airways, id, species)
  claim stays_fair(sites, old sites, book, airways, id)

  chosen = choice else return
  sites.settle(id, chosen)
  prove every other, nest in (old sites).nests { sites.nests.get(other) == nest }

  proof an_offer_is_fair(old sites, sites, book, airways, id, chosen)
  vacancies.retain(space => not chosen.overlaps(space))
}

// The spaces that are closest to any of some nests, and how close that is.
pub data Nearest { spaces: List<Nest>, distance: Int }

pub fn nearest_to(spaces: [Nest], nests: [Nest]) -> Nearest {
  claim result.spaces.is_empty() == spaces.is_empty()
  claim every space in spaces { result.distance <= distance_to_nearest(space, nests) }
  claim every space: Nest {
    result.spaces.has(space)
      == (spaces.has(space) and distance_to_nearest(space, nests) == result.distance)
  }

  var nearest = Nearest { spaces: [], distance: 0 }
  for space in spaces {
    distance = distance_to_nearest(space, nests)
    if nearest.spaces.is_empty() or distance < nearest.distance {
      nearest = Nearest { spaces: [space], distance }
    } else if distance == nearest.distance {
      nearest.spaces.push(space)
    }
  }

  nearest
}

// The first of its kind has nobody to be near, so every space is as good as another.
fn distance_to_nearest(space: Nest, kin: [Nest]) -> Int {
  claim every nest in kin { result <= space.distance(nest) }
  claim kin.is_empty() or any nest in kin { result == space.distance(nest) }

  var least = space.distance(kin.first() else return 0)
  for nest in kin { least = min(least, space.distance(nest)) }

  least
}
