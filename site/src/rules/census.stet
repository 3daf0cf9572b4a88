// What a birdwatcher counts each year.
import json { Json }
import ./nests { Nest, Species }

// How a spring went for a pair. One that comes home after a wait has kept its site too.
pub type Outcome = kept | moved | arrived | waiting | turned_away

// `old_site` is the last nest that the pair had, however long ago, and `site` is this year's.
pub fn outcome(is_newcomer: Bool, old_site: Nest?, site: Nest?) -> Outcome {
  if is_newcomer {
    return if site is none { :turned_away } else { :arrived }
  }

  if site is none { :waiting } else if site == old_site { :kept } else { :moved }
}

// All but the chicks are counted in pairs.
pub data Tally {
  kept: Size = 0,
  moved: Size = 0,
  arrived: Size = 0,
  waiting: Size = 0,
  turned_away: Size = 0,
  gone: Size = 0,
  chicks: Size = 0,
}

pub fn Tally.nesting(self) -> Int { @kept + @moved + @arrived }
pub fn Tally.without_room(self) -> Int { @waiting + @turned_away }

pub fn Tally.add(edit self, outcome: Outcome) {
  match outcome {
    :kept => @kept += 1
    :moved => @moved += 1
    :arrived => @arrived += 1
    :waiting => @waiting += 1
    :turned_away => @turned_away += 1
  }
}

pub data Census { key year: Int, is_stormy: Bool = false, tallies: Map<Species, Tally> = Map() }

pub Census is Json

pub fn Census.of(self, species: Species) -> Tally { @tallies.get(species) else Tally {} }
pub fn Census.total(self, figure: fn(Tally) -> Int) -> Int { @tallies.values().sum(figure) }

pub fn Census.tally(edit self, species: Species) -> edit Tally {
  @tallies.get_or_insert(species, Tally {})
}
