// The groups in which a family's nests lie close together.
import ./colony { Resident }
import ./nests { Nest }
import ./ring_book { RingBook }

const widths_to_a_link = 3
const fewest_nests = 3

// A pair that's on the cliff.
pub data Neighbor { id: Int, family: Int, nest: Nest }

// The first member is the pair that arrived earliest.
pub data Neighborhood { members: List<Neighbor> }

pub fn Neighborhood.earliest(self) -> Neighbor { @members[0] }
pub fn Neighborhood.has(self, id: Int) -> Bool { @members.any(it => it.id == id) }

pub fn neighbors_of(book: RingBook, residents: [Resident]) -> List<Neighbor> {
  residents.map(it => Neighbor { id: it.id, family: book.pairs[it.id].family, nest: it.nest })
}

// The largest comes first, and of those that tie, the one whose earliest pair arrived first.
pub fn find_neighborhoods(neighbors: [Neighbor]) -> List<Neighborhood> {
  var left = neighbors.sorted_by(it => it.id), found = List<Neighborhood>()
  while not left.is_empty() {
    members = take_group(edit left)
    if members.size >= fewest_nests { found.push(Neighborhood { members }) }
  }

  found.sorted_by(it => (-it.members.size, it.earliest().id))
}

// Takes out the first, and all that a chain of links joins to it.
fn take_group(edit left: List<Neighbor>) -> List<Neighbor> {
  var group: List<Neighbor> = [left.remove(0)], searched = 0
  while searched < group.size {
    member = group[searched]
    linked = left.filter(it => are_linked(member, it))
    left.retain(it => not are_linked(member, it))
    group.extend(linked)
    searched += 1
  }

  group
}

fn are_linked(one: Neighbor, other: Neighbor) -> Bool {
  reach = widths_to_a_link * one.nest.species.nest_units
  one.family == other.family
    and one.nest.species == other.nest.species
    and one.nest.distance(other.nest) <= reach * reach
}
