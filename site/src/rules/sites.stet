// Who nests where. The colony's rules are the claims in this file.
import json { Json }
import ./approach { Airways }
import ./fairness { gave_a_fair_turn, let_come_home }
import ./nests { Nest, Species, meets_needs, suitable_nests, suits }
import ./turns { on_offer, preference, take_turn }

// Each pair's nest, by the pair's id. Only this file can change them.
pub type Sites { pub readonly nests: Map<Int, Nest> }
  // Nests never overlap.
  // allow(slow-guard): the whole grid has room for fewer than 1,500 nests.
  claim every id, nest in @nests {
    every other_id, other in @nests { id == other_id or not nest.overlaps(other) }
  }

pub Sites is Json

pub fn Sites.new() -> Sites { Sites { nests: Map() } }

// A pair that wants a nest. `home` is where it last nested.
pub data Seeker { id: Int, species: Species, home: Nest? = none }

pub fn Sites.without_spoiled(self, airways: Airways) -> Sites {
  Sites { nests: @nests.filter((_, nest) => suits(airways, nest)) }
}

pub fn Sites.is_free(self, space: Nest) -> Bool {
  @nests.all((_, nest) => not nest.overlaps(space))
}

pub spec fn Sites.is_vacant(self, airways: Airways, space: Nest) -> Bool {
  suits(airways, space) and @is_free(space)
}

pub spec fn Sites.fits(self, airways: Airways, species: Species, space: Nest) -> Bool {
  space.species == species and @is_vacant(airways, space)
}

// Every place where one more nest could go. They may overlap each other.
pub fn Sites.vacancies(self, airways: Airways) -> List<Nest> {
  claim every space: Nest { result.has(space) == @is_vacant(airways, space) }

  suitable = suitable_nests(airways, :guillemot)
    + suitable_nests(airways, :kittiwake)
    + suitable_nests(airways, :puffin)
  suitable.filter(space => @is_free(space))
}

// The sites after these pairs have come in. `old_sites` has the last nest of each pair that has had
// one. Those that can go back to theirs do that first, and the rest choose in the order given.
pub fn Sites.after_spring(
  self,
  airways: Airways,
  seekers: [Seeker],
  old_sites: Map<Int, Nest>,
) -> Sites {
  proved require every id, nest in @nests { old_sites.get(id) == nest }

  // A returning pair keeps its old site if that site is still suitable.
  claim every seeker in seekers {
    if @nests.get(seeker.id) is some(old_site) and suits(airways, old_site) {
      result.nests.get(seeker.id) == old_site
    }
  }

  // A waiting pair gets its old site back whenever that's suitable and free.
  claim if is_by_id(seekers) {
    every seeker in seekers {
      let_come_home(result, self, old_sites, airways, seeker.id, seeker.species)
    }
  }

  // Every nest suits its species, and lies wholly on its ledge.
  claim every _, nest in result.nests { suits(airways, nest) and meets_needs(airways, nest) }

  // A new site is of the kind that its pair builds.
  claim every id, nest in result.nests {
    @nests.get(id) == nest
      or any seeker in seekers { seeker.id == id and seeker.species == nest.species }
  }

  // No site is held for a pair that didn't come, and no pair goes without while one would fit.
  claim every id, _ in result.nests {
    any seeker in seekers { seeker.id == id }
  }

  claim every seeker in seekers {
    result.nests.has(seeker.id)
      or every space: Nest { not result.fits(airways, seeker.species, space) }
  }

  // Each pair that needed a site took the nearest to its kind, of those that were left by then.
  claim if is_by_id(seekers) {
    every seeker in seekers {
      gave_a_fair_turn(result, old_sites, airways, seeker.id, seeker.species)
    }
  }

  var sites = @after_returns(airways, seekers, old_sites)
  spec returned = sites
  var vacancies = sites.vacancies(airways)
  for i, seeker in seekers {
    invariant every space: Nest { vacancies.has(space) == sites.is_vacant(airways, space) }
    invariant every id, nest in returned.nests { sites.nests.get(id) == nest }
    invariant every j in 0..i {
      sites.nests.has(seekers[j].id)
        or every space: Nest { not sites.fits(airways, seekers[j].species, space) }
    }

    invariant every id, nest in sites.nests {
      returned.nests.get(id) == nest or any j in 0..i { seekers[j].id == id }
    }

    invariant if is_by_id(seekers) {
      every j in 0..i {
        gave_a_fair_turn(sites, old_sites, airways, seekers[j].id, seekers[j].species)
      }
    }

    if sites.nests.has(seeker.id) { continue }
    offered = on_offer(sites, airways, vacancies, seeker.species)
    choice = offered.min_by(space => preference(space, seeker.home))
    take_turn(edit sites, edit vacancies, airways, old_sites, seeker.id, seeker.species, choice)
  }

  sites
}

// The sites of just those pairs that go back to where they last nested. The ones that were there
// last year come first, and then the ones that have been waiting, in the order given.
fn Sites.after_returns(
  self,
  airways: Airways,
  seekers: [Seeker],
  old_sites: Map<Int, Nest>,
) -> Sites {
  proved require every id, nest in @nests { old_sites.get(id) == nest }
  claim every seeker in seekers {
    if @nests.get(seeker.id) is some(nest) and suits(airways, nest) {
      result.nests.get(seeker.id) == nest
    }
  }

  claim every id, nest in result.nests {
    old_sites.get(id) == nest and suits(airways, nest) and any seeker in seekers {
      seeker.id == id and (@nests.get(id) == nest or seeker.species == nest.species)
    }
  }

  claim if is_by_id(seekers) {
    every seeker in seekers {
      let_come_home(result, self, old_sites, airways, seeker.id, seeker.species)
    }
  }

  var sites = Sites {
    nests: @nests.filter((id, nest) => suits(airways, nest) and seekers.any(it => it.id == id)),
  }

  for i, seeker in seekers {
    invariant every id, nest in sites.nests {
      @nests.get(id) == nest or any j in 0..i { seekers[j].id == id }
    }

    invariant if is_by_id(seekers) {
      every j in 0..i {
        let_come_home(sites, self, old_sites, airways, seekers[j].id, seekers[j].species)
      }
    }

    if sites.nests.has(seeker.id) { continue }
    site = old_sites.get(seeker.id) else continue
    prove if is_by_id(seekers) {
      every id, nest in sites.nests {
        @nests.get(id) == nest or (id < seeker.id and old_sites.get(id) == nest)
      }
    }

    // A save that was edited by hand may have another species' nest in a pair's past.
    if site.species == seeker.species and suits(airways, site) and sites.is_free(site) {
      sites.nests[seeker.id] = site
    }
  }

  sites
}

spec fn is_by_id(seekers: [Seeker]) -> Bool {
  every j in 0..seekers.size {
    every i in 0..j { seekers[i].id < seekers[j].id }
  }
}

// Gives a pair a space that's free.
pub fn Sites.settle(edit self, id: Int, space: Nest) {
  proved require @is_free(space)
  claim @nests.get(id) == space
  claim every other: Int { other == id or @nests.get(other) == (old @nests).get(other) }

  @nests[id] = space
}
