// The first half of a spring, which is for the pairs that have nested before. Each goes back to its
// old site if it can, and otherwise takes a turn. The second half is in newcomers.stet.
import ./approach { Airways }
import ./fairness { gave_a_fair_turn, let_come_home }
import ./nests { Nest, meets_needs, suits }
import ./ring_book { RingBook }
import ./sites { Sites }
import ./turns { on_offer, preference, take_turn }

// The sites once the book's living pairs have come in. `earlier` has last year's.
pub fn settle_returning(earlier: Sites, book: RingBook, airways: Airways, year: Int) -> Sites {
  proved require is_in_book(earlier, book)
  claim lets_all_go_back(result, earlier, book, airways, year)

  // Every nest suits its species, and lies wholly on its ledge.
  claim every _, nest in result.nests { suits(airways, nest) and meets_needs(airways, nest) }

  // No site is held for a pair that didn't come, and each is of the kind that its pair builds.
  claim every id, nest in result.nests {
    book.pairs.get(id) is some(pair) and pair.is_alive(year) and pair.species == nest.species
  }

  // No pair goes without while a space would fit it.
  claim every id, pair in book.pairs {
    if pair.is_alive(year) and not result.nests.has(id) {
      every space: Nest { not result.fits(airways, pair.species, space) }
    }
  }

  // Each pair that needed a site took the nearest to its kind, of those that were left by then.
  claim every id, pair in book.pairs {
    if pair.is_alive(year) { gave_a_fair_turn(result, book, airways, id, pair.species) }
  }

  returning = book.returning(year)
  var sites = back_to_old_sites(earlier, book, airways, year)
  spec returned = sites
  var vacancies = sites.vacancies(airways)
  for i, pair in returning {
    invariant every space: Nest { vacancies.has(space) == sites.is_vacant(airways, space) }
    invariant every id, nest in returned.nests { sites.nests.get(id) == nest }
    invariant every id, nest in sites.nests {
      returned.nests.get(id) == nest
        or (suits(airways, nest) and any j in 0..i {
          returning[j].id == id and returning[j].species == nest.species
        })
    }

    invariant every j in 0..i {
      gave_a_fair_turn(sites, book, airways, returning[j].id, returning[j].species)
    }

    if sites.nests.has(pair.id) { continue }
    home = book.old_site(pair.id)

    // If its old site were vacant, the pair would have come home to it.
    prove let_come_home(returned, earlier, book, airways, pair.id, pair.species)
    prove if home is some(site) { not sites.fits(airways, pair.species, site) }

    offered = on_offer(sites, airways, vacancies, pair.species)
    choice = offered.min_by(space => preference(space, home))
    take_turn(edit sites, edit vacancies, book, airways, pair.id, pair.species, choice)
  }

  sites
}

// The sites of just those pairs that go back to where they last nested. The ones that were there
// last year come first, and then the ones that have been waiting, in their order of arrival.
fn back_to_old_sites(earlier: Sites, book: RingBook, airways: Airways, year: Int) -> Sites {
  proved require is_in_book(earlier, book)
  claim lets_all_go_back(result, earlier, book, airways, year)
  claim every id, nest in result.nests {
    book.old_site(id) == nest
      and suits(airways, nest)
      and book.pairs.get(id) is some(pair)
      and pair.is_alive(year)
      and pair.species == nest.species
  }

  var sites = earlier.without_the_dead(book, year).without_spoiled(airways)
  spec kept = sites
  prove every id, nest in kept.nests { earlier.nests.get(id) == nest }
  returning = book.returning(year)
  for i, pair in returning {
    invariant every id, nest in kept.nests { sites.nests.get(id) == nest }
    invariant every id, nest in sites.nests { book.old_site(id) == nest and suits(airways, nest) }
    invariant every id, nest in sites.nests {
      kept.nests.get(id) == nest or any j in 0..i {
        returning[j].id == id and returning[j].species == nest.species
      }
    }

    invariant every j in 0..i {
      let_come_home(sites, earlier, book, airways, returning[j].id, returning[j].species)
    }

    if sites.nests.has(pair.id) { continue }
    site = book.old_site(pair.id) else continue
    prove every id, nest in sites.nests {
      earlier.nests.get(id) == nest or (id < pair.id and book.old_site(id) == nest)
    }

    // A save that was edited by hand may have another species' nest in a pair's past.
    if site.species == pair.species and suits(airways, site) and sites.is_free(site) {
      spec before = sites
      sites.settle(pair.id, site)
      prove every id, nest in before.nests { sites.nests.get(id) == nest }
    }
  }

  sites
}

// The book has each of these nests as its pair's latest.
pub spec fn is_in_book(sites: Sites, book: RingBook) -> Bool {
  every id, nest in sites.nests {
    book.old_site(id) == nest and book.pairs.get(id)?.species == nest.species
  }
}

// A returning pair keeps its old site if that site is still suitable, and a waiting pair gets its
// old site back whenever that's suitable and free.
pub spec fn lets_all_go_back(
  sites: Sites,
  earlier: Sites,
  book: RingBook,
  airways: Airways,
  year: Int,
) -> Bool {
  every id, pair in book.pairs {
    if pair.is_alive(year) {
      (if earlier.nests.get(id) is some(nest) and suits(airways, nest) {
        sites.nests.get(id) == nest
      }) and let_come_home(sites, earlier, book, airways, id, pair.species)
    }
  }
}
