// Who nests where. The colony's rules are the claims in this file.
import json { Json }
import ./approach { Airways }
import ./nests { Nest, Species, meets_needs, suitable_nests, suits }

// Each pair's nest, by the pair's id. Only this file can change them.
pub type Sites { pub readonly nests: Map<Int, Nest> }
  // Nests never overlap.
  // allow(slow-guard): the whole grid has room for fewer than 1,500 nests.
  claim every id, nest in @nests {
    every other_id, other in @nests { id == other_id or not nest.overlaps(other) }
  }

pub Sites is Json

pub fn Sites.new() -> Sites { Sites { nests: Map() } }

// A pair that wants a nest. `home` is where it last nested.
pub data Seeker { id: Int, species: Species, home: Nest? = none }

pub fn Sites.without_spoiled(self, airways: Airways) -> Sites {
  Sites { nests: @nests.filter((_, nest) => suits(airways, nest)) }
}

pub fn Sites.is_free(self, space: Nest) -> Bool {
  @nests.all((_, nest) => not nest.overlaps(space))
}

pub spec fn Sites.is_vacant(self, airways: Airways, space: Nest) -> Bool {
  suits(airways, space) and @is_free(space)
}

pub spec fn Sites.fits(self, airways: Airways, species: Species, space: Nest) -> Bool {
  space.species == species and @is_vacant(airways, space)
}

// Every place where one more nest could go. They may overlap each other.
pub fn Sites.vacancies(self, airways: Airways) -> List<Nest> {
  claim every space: Nest { result.has(space) == @is_vacant(airways, space) }

  suitable = suitable_nests(airways, :guillemot)
    + suitable_nests(airways, :kittiwake)
    + suitable_nests(airways, :puffin)
  suitable.filter(space => @is_free(space))
}

// The sites after these pairs have come in. `old_sites` has the last nest of each pair that has had
// one. Those that can go back to theirs do that first, and the rest choose in the order given.
pub fn Sites.after_spring(
  self,
  airways: Airways,
  seekers: [Seeker],
  old_sites: Map<Int, Nest>,
) -> Sites {
  proved require every id, nest in @nests { old_sites.get(id) == nest }

  // A returning pair keeps its old site if that site is still suitable.
  claim every seeker in seekers {
    if @nests.get(seeker.id) is some(old_site) and suits(airways, old_site) {
      result.nests.get(seeker.id) == old_site
    }
  }

  // A waiting pair gets its old site back whenever that's suitable and free.
  claim if is_by_id(seekers) {
    every seeker in seekers {
      result.let_come_home(self, old_sites, airways, seeker.id, seeker.species)
    }
  }

  // Every nest suits its species, and lies wholly on its ledge.
  claim every _, nest in result.nests { suits(airways, nest) and meets_needs(airways, nest) }

  // A new site is of the kind that its pair builds.
  claim every id, nest in result.nests {
    @nests.get(id) == nest
      or any seeker in seekers { seeker.id == id and seeker.species == nest.species }
  }

  // No site is held for a pair that didn't come, and no pair goes without while one would fit.
  claim every id, _ in result.nests {
    any seeker in seekers { seeker.id == id }
  }

  claim every seeker in seekers {
    result.nests.has(seeker.id)
      or every space: Nest { not result.fits(airways, seeker.species, space) }
  }

  // Each pair that needed a site took the nearest to its kind, of those that were left by then.
  claim if is_by_id(seekers) {
    every seeker in seekers {
      result.gave_a_fair_turn(old_sites, airways, seeker.id, seeker.species)
    }
  }

  var sites = @after_returns(airways, seekers, old_sites)
  spec returned = sites
  var vacancies = sites.vacancies(airways)
  for i, seeker in seekers {
    invariant every space: Nest { vacancies.has(space) == sites.is_vacant(airways, space) }
    invariant every id, nest in returned.nests { sites.nests.get(id) == nest }
    invariant every j in 0..i {
      sites.nests.has(seekers[j].id)
        or every space: Nest { not sites.fits(airways, seekers[j].species, space) }
    }

    invariant every id, nest in sites.nests {
      returned.nests.get(id) == nest or any j in 0..i { seekers[j].id == id }
    }

    invariant if is_by_id(seekers) {
      every j in 0..i {
        sites.gave_a_fair_turn(old_sites, airways, seekers[j].id, seekers[j].species)
      }
    }

    if sites.nests.has(seeker.id) { continue }
    prove if is_by_id(seekers) {
      every id, _ in sites.nests { sites.was_there(old_sites, id, seeker.id) }
    }

    offered = sites.on_offer(airways, vacancies, seeker.species)
    chosen = offered.min_by(space => preference(space, seeker.home)) else continue
    prove if is_by_id(seekers) { old_sites.get(seeker.id) != chosen }
    spec before = sites
    sites.nests[seeker.id] = chosen
    prove if is_by_id(seekers) {
      sites.gave_a_fair_turn(old_sites, airways, seeker.id, seeker.species)
        and sites.stays_fair(before, old_sites, airways, seeker.id)
    } by {
      if is_by_id(seekers) {
        an_offer_is_fair(before, sites, old_sites, airways, seeker.id, chosen)
      }
    }

    vacancies.retain(space => not chosen.overlaps(space))
  }

  sites
}

// The sites of just those pairs that go back to where they last nested. The ones that were there
// last year come first, and then the ones that have been waiting, in the order given.
fn Sites.after_returns(
  self,
  airways: Airways,
  seekers: [Seeker],
  old_sites: Map<Int, Nest>,
) -> Sites {
  proved require every id, nest in @nests { old_sites.get(id) == nest }
  claim every seeker in seekers {
    if @nests.get(seeker.id) is some(nest) and suits(airways, nest) {
      result.nests.get(seeker.id) == nest
    }
  }

  claim every id, nest in result.nests {
    old_sites.get(id) == nest and suits(airways, nest) and any seeker in seekers {
      seeker.id == id and (@nests.get(id) == nest or seeker.species == nest.species)
    }
  }

  claim if is_by_id(seekers) {
    every seeker in seekers {
      result.let_come_home(self, old_sites, airways, seeker.id, seeker.species)
    }
  }

  var sites = Sites {
    nests: @nests.filter((id, nest) => suits(airways, nest) and seekers.any(it => it.id == id)),
  }

  for i, seeker in seekers {
    invariant every id, nest in sites.nests {
      @nests.get(id) == nest or any j in 0..i { seekers[j].id == id }
    }

    invariant if is_by_id(seekers) {
      every j in 0..i {
        sites.let_come_home(self, old_sites, airways, seekers[j].id, seekers[j].species)
      }
    }

    if sites.nests.has(seeker.id) { continue }
    site = old_sites.get(seeker.id) else continue
    prove if is_by_id(seekers) {
      every id, nest in sites.nests {
        @nests.get(id) == nest or (id < seeker.id and old_sites.get(id) == nest)
      }
    }

    // A save that was edited by hand may have another species' nest in a pair's past.
    if site.species == seeker.species and suits(airways, site) and sites.is_free(site) {
      sites.nests[seeker.id] = site
    }
  }

  sites
}

spec fn is_by_id(seekers: [Seeker]) -> Bool {
  every j in 0..seekers.size {
    every i in 0..j { seekers[i].id < seekers[j].id }
  }
}

// Judges a whole spring, in which `earlier` became these sites, for one pair. If its old site suits
// it, then it has that very site, unless a nest that was kept is in the way, or the homecoming of a
// pair that arrived before it.
pub spec fn Sites.let_come_home(
  self,
  earlier: Sites,
  old_sites: Map<Int, Nest>,
  airways: Airways,
  id: Int,
  species: Species,
) -> Bool {
  site = old_sites.get(id) else return true
  if site.species == species and suits(airways, site) {
    @nests.get(id) == site or any other_id, nest in @nests {
      nest.overlaps(site)
        and (earlier.nests.get(other_id) == nest
          or (other_id < id and old_sites.get(other_id) == nest))
    }
  }
}

// Judges a whole spring for one pair. Unless the pair is at its old site, no space that fitted it
// at its turn was nearer to its kind than the one that it has. If it has none, then none fitted.
pub spec fn Sites.gave_a_fair_turn(
  self,
  old_sites: Map<Int, Nest>,
  airways: Airways,
  id: Int,
  species: Species,
) -> Bool {
  match @nests.get(id) {
    some(chosen) => old_sites.get(id) == chosen or every space: Nest {
      if space.species == species and @was_vacant(old_sites, airways, space, id) {
        @was_no_nearer(old_sites, space, chosen, id)
      }
    }
    none => every space: Nest {
      space.species != species or not @was_vacant(old_sites, airways, space, id)
    }
  }
}

// A pair that takes a space on offer has had a fair turn, and every earlier turn stays fair.
pub proof fn an_offer_is_fair(
  before: Sites,
  after: Sites,
  old_sites: Map<Int, Nest>,
  airways: Airways,
  turn: Int,
  chosen: Nest,
) {
  require before.offers(airways, chosen.species, chosen)
  require not before.nests.has(turn) and old_sites.get(turn) != chosen
  require every id, _ in before.nests { before.was_there(old_sites, id, turn) }
  require after.nests.get(turn) == chosen
  require every id: Int { id == turn or after.nests.get(id) == before.nests.get(id) }
  claim after.gave_a_fair_turn(old_sites, airways, turn, chosen.species)
  claim after.stays_fair(before, old_sites, airways, turn)

  // The nests that were there at this pair's turn are just those that it chose among.
  prove every id, _ in after.nests { after.was_there(old_sites, id, turn) == (id != turn) }
  prove every id, nest in before.nests {
    after.nests.get(id) == nest and after.was_there(old_sites, id, turn)
  }

  prove every space: Nest {
    if after.was_vacant(old_sites, airways, space, turn) { before.is_vacant(airways, space) }
  }

  prove every space: Nest {
    if before.is_no_nearer(space, chosen) { after.was_no_nearer(old_sites, space, chosen, turn) }
  }

  prove every id: Int {
    if id < turn {
      every species: Species {
        if before.gave_a_fair_turn(old_sites, airways, id, species) {
          after.gave_a_fair_turn(old_sites, airways, id, species)
        }
      }
    }
  } by {
    a_turn_ignores_later_nests(before, after, old_sites, airways, id)
  }
}

proof fn a_turn_ignores_later_nests(
  before: Sites,
  after: Sites,
  old_sites: Map<Int, Nest>,
  airways: Airways,
  turn: Int,
) {
  require after.nests.get(turn) == before.nests.get(turn)
  require every id, nest in before.nests { after.nests.get(id) == nest }
  require every id, nest in after.nests {
    if after.was_there(old_sites, id, turn) { before.nests.get(id) == nest }
  }

  claim every species: Species {
    if before.gave_a_fair_turn(old_sites, airways, turn, species) {
      after.gave_a_fair_turn(old_sites, airways, turn, species)
    }
  }

  prove every space: Nest {
    if after.was_vacant(old_sites, airways, space, turn) {
      before.was_vacant(old_sites, airways, space, turn)
    }
  }

  if before.nests.get(turn) is some(chosen) {
    prove every space: Nest {
      if before.was_no_nearer(old_sites, space, chosen, turn) {
        after.was_no_nearer(old_sites, space, chosen, turn)
      }
    }
  }
}

// Each turn before this one that was fair in the earlier sites is fair in these.
pub spec fn Sites.stays_fair(
  self,
  earlier: Sites,
  old_sites: Map<Int, Nest>,
  airways: Airways,
  turn: Int,
) -> Bool {
  every id: Int {
    every species: Species {
      if id < turn and earlier.gave_a_fair_turn(old_sites, airways, id, species) {
        @gave_a_fair_turn(old_sites, airways, id, species)
      }
    }
  }
}

// Pairs take their turns in the order of their ids, and one at its old site is there all along.
spec fn Sites.was_there(self, old_sites: Map<Int, Nest>, id: Int, turn: Int) -> Bool {
  id < turn or @nests.get(id) == old_sites.get(id)
}

spec fn Sites.was_vacant(
  self,
  old_sites: Map<Int, Nest>,
  airways: Airways,
  space: Nest,
  turn: Int,
) -> Bool {
  suits(airways, space) and every id, nest in @nests {
    not (@was_there(old_sites, id, turn) and nest.overlaps(space))
  }
}

spec fn Sites.was_no_nearer(
  self,
  old_sites: Map<Int, Nest>,
  space: Nest,
  chosen: Nest,
  turn: Int,
) -> Bool {
  every id, nest in @nests {
    if @was_there(old_sites, id, turn) and nest.species == chosen.species {
      any neighbor_id, neighbor in @nests {
        @was_there(old_sites, neighbor_id, turn)
          and neighbor.species == chosen.species
          and chosen.distance(neighbor) <= space.distance(nest)
      }
    }
  }
}

// Gives a pair a space that's free.
pub fn Sites.settle(edit self, id: Int, space: Nest) {
  proved require @is_free(space)
  claim @nests.get(id) == space
  claim every other: Int { other == id or @nests.get(other) == (old @nests).get(other) }

  @nests[id] = space
}

// The fitting spaces that are nearest to this species. Whoever needs a site takes one of these.
pub fn Sites.on_offer(self, airways: Airways, vacancies: [Nest], species: Species) -> List<Nest> {
  proved require every space: Nest { vacancies.has(space) == @is_vacant(airways, space) }
  claim result.is_empty() == every space: Nest { not @fits(airways, species, space) }
  claim every space in result { @offers(airways, species, space) }

  spaces = vacancies.filter(space => space.species == species)
  if spaces.is_empty() { return [] }
  nearest_to(spaces, @nests.values().filter(nest => nest.species == species)).spaces
}

pub spec fn Sites.offers(self, airways: Airways, species: Species, chosen: Nest) -> Bool {
  @fits(airways, species, chosen) and every space: Nest {
    if @fits(airways, species, space) { @is_no_nearer(space, chosen) }
  }
}

// However close `space` is to a nest of its kind, `chosen` is at least as close to one.
spec fn Sites.is_no_nearer(self, space: Nest, chosen: Nest) -> Bool {
  every _, nest in @nests {
    if nest.species == chosen.species {
      any _, neighbor in @nests {
        neighbor.species == chosen.species and chosen.distance(neighbor) <= space.distance(nest)
      }
    }
  }
}

// The least is the best: the nearest to home, then the highest, and then the leftmost.
pub fn preference(space: Nest, home: Nest?) -> (Int, Int, Int) {
  (home.map(it => space.distance(it)) else 0, -space.row, space.start)
}

// The spaces that are closest to any of some nests, and how close that is.
pub data Nearest { spaces: List<Nest>, distance: Int }

pub fn nearest_to(spaces: [Nest], nests: [Nest]) -> Nearest {
  claim result.spaces.is_empty() == spaces.is_empty()
  claim every space in spaces { result.distance <= distance_to_nearest(space, nests) }
  claim every space: Nest {
    result.spaces.has(space)
      == (spaces.has(space) and distance_to_nearest(space, nests) == result.distance)
  }

  var nearest = Nearest { spaces: [], distance: 0 }
  for space in spaces {
    distance = distance_to_nearest(space, nests)
    if nearest.spaces.is_empty() or distance < nearest.distance {
      nearest = Nearest { spaces: [space], distance }
    } else if distance == nearest.distance {
      nearest.spaces.push(space)
    }
  }

  nearest
}

// The first of its kind has nobody to be near, so every space is as good as another.
fn distance_to_nearest(space: Nest, kin: [Nest]) -> Int {
  claim every nest in kin { result <= space.distance(nest) }
  claim kin.is_empty() or any nest in kin { result == space.distance(nest) }

  var least = space.distance(kin.first() else return 0)
  for nest in kin { least = min(least, space.distance(nest)) }

  least
}
