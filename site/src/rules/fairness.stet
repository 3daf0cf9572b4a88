// What it means for a spring to be fair to a pair, and the proof that taking a turn keeps it so.
// None of this runs, and the code that it judges is in turns.stet and returning.stet. `book` is
// always the ring book as it stood before the spring, so it has each pair's old site.
import ./approach { Airways }
import ./nests { Nest, Species, suits }
import ./ring_book { RingBook }
import ./sites { Sites }

// The chosen space fits the species, and no space that fits it is nearer to its kind.
pub spec fn offers(sites: Sites, airways: Airways, species: Species, chosen: Nest) -> Bool {
  sites.fits(airways, species, chosen) and every space: Nest {
    if sites.fits(airways, species, space) { is_no_nearer(sites, space, chosen) }
  }
}

// However close `space` is to a nest of its kind, `chosen` is at least as close to one.
spec fn is_no_nearer(sites: Sites, space: Nest, chosen: Nest) -> Bool {
  every _, nest in sites.nests {
    if nest.species == chosen.species {
      any _, neighbor in sites.nests {
        neighbor.species == chosen.species and chosen.distance(neighbor) <= space.distance(nest)
      }
    }
  }
}

// Judges a whole spring, in which `earlier` became these sites, for one pair. If its old site suits
// it, then it has that very site, unless a nest that was kept is in the way, or the homecoming of a
// pair that arrived before it.
pub spec fn let_come_home(
  sites: Sites,
  earlier: Sites,
  book: RingBook,
  airways: Airways,
  id: Int,
  species: Species,
) -> Bool {
  site = book.old_site(id) else return true
  if site.species == species and suits(airways, site) {
    sites.nests.get(id) == site or any other_id, nest in sites.nests {
      nest.overlaps(site)
        and (earlier.nests.get(other_id) == nest
          or (other_id < id and book.old_site(other_id) == nest))
    }
  }
}

// Judges a whole spring for one pair. Unless the pair is at its old site, no space that fitted it
// at its turn was nearer to its kind than the one that it has. If it has none, then none fitted.
pub spec fn gave_a_fair_turn(
  sites: Sites,
  book: RingBook,
  airways: Airways,
  id: Int,
  species: Species,
) -> Bool {
  match sites.nests.get(id) {
    some(chosen) => book.old_site(id) == chosen or every space: Nest {
      if space.species == species and was_vacant(sites, book, airways, space, id) {
        was_no_nearer(sites, book, space, chosen, id)
      }
    }
    none => every space: Nest {
      space.species != species or not was_vacant(sites, book, airways, space, id)
    }
  }
}

// Each turn before this one that was fair in the earlier sites is fair in these.
pub spec fn stays_fair(
  sites: Sites,
  earlier: Sites,
  book: RingBook,
  airways: Airways,
  turn: Int,
) -> Bool {
  every id: Int {
    every species: Species {
      if id < turn and gave_a_fair_turn(earlier, book, airways, id, species) {
        gave_a_fair_turn(sites, book, airways, id, species)
      }
    }
  }
}

// Pairs take their turns in the order of their ids, and one at its old site is there all along.
pub spec fn was_there(sites: Sites, book: RingBook, id: Int, turn: Int) -> Bool {
  id < turn or sites.nests.get(id) == book.old_site(id)
}

spec fn was_vacant(sites: Sites, book: RingBook, airways: Airways, space: Nest, turn: Int) -> Bool {
  suits(airways, space) and every id, nest in sites.nests {
    not (was_there(sites, book, id, turn) and nest.overlaps(space))
  }
}

spec fn was_no_nearer(sites: Sites, book: RingBook, space: Nest, chosen: Nest, turn: Int) -> Bool {
  every id, nest in sites.nests {
    if was_there(sites, book, id, turn) and nest.species == chosen.species {
      any neighbor_id, neighbor in sites.nests {
        was_there(sites, book, neighbor_id, turn)
          and neighbor.species == chosen.species
          and chosen.distance(neighbor) <= space.distance(nest)
      }
    }
  }
}

// A pair that takes a space on offer has had a fair turn, and every earlier turn stays fair.
pub proof fn an_offer_is_fair(
  before: Sites,
  after: Sites,
  book: RingBook,
  airways: Airways,
  turn: Int,
  chosen: Nest,
) {
  require offers(before, airways, chosen.species, chosen)
  require not before.nests.has(turn) and book.old_site(turn) != chosen
  require every id, _ in before.nests { was_there(before, book, id, turn) }
  require after.nests.get(turn) == chosen
  require every id: Int { id == turn or after.nests.get(id) == before.nests.get(id) }
  claim gave_a_fair_turn(after, book, airways, turn, chosen.species)
  claim stays_fair(after, before, book, airways, turn)

  // The nests that were there at this pair's turn are just those that it chose among.
  prove every id, _ in after.nests { was_there(after, book, id, turn) == (id != turn) }
  prove every id, nest in before.nests {
    after.nests.get(id) == nest and was_there(after, book, id, turn)
  }

  prove every space: Nest {
    if was_vacant(after, book, airways, space, turn) { before.is_vacant(airways, space) }
  }

  prove every space: Nest {
    if is_no_nearer(before, space, chosen) { was_no_nearer(after, book, space, chosen, turn) }
  }

  prove every id: Int {
    if id < turn {
      every species: Species {
        if gave_a_fair_turn(before, book, airways, id, species) {
          gave_a_fair_turn(after, book, airways, id, species)
        }
      }
    }
  } by {
    a_turn_ignores_later_nests(before, after, book, airways, id)
  }
}

proof fn a_turn_ignores_later_nests(
  before: Sites,
  after: Sites,
  book: RingBook,
  airways: Airways,
  turn: Int,
) {
  require after.nests.get(turn) == before.nests.get(turn)
  require every id, nest in before.nests { after.nests.get(id) == nest }
  require every id, nest in after.nests {
    if was_there(after, book, id, turn) { before.nests.get(id) == nest }
  }

  claim every species: Species {
    if gave_a_fair_turn(before, book, airways, turn, species) {
      gave_a_fair_turn(after, book, airways, turn, species)
    }
  }

  prove every space: Nest {
    if was_vacant(after, book, airways, space, turn) {
      was_vacant(before, book, airways, space, turn)
    }
  }

  if before.nests.get(turn) is some(chosen) {
    prove every space: Nest {
      if was_no_nearer(before, book, space, chosen, turn) {
        was_no_nearer(after, book, space, chosen, turn)
      }
    }
  }
}
