// Who nests where, and which spaces are left.
import json { Json }
import ./approach { Airways }
import ./nests { Nest, Species, suitable_nests, suits }
import ./ring_book { RingBook }

// Each pair's nest, by the pair's id. Only this file can change them.
pub type Sites { pub readonly nests: Map<Int, Nest> }
  // Nests never overlap.
  // allow(slow-guard): the whole grid has room for fewer than 1,500 nests.
  claim every id, nest in @nests {
    every other_id, other in @nests { id == other_id or not nest.overlaps(other) }
  }

pub Sites is Json

pub fn Sites.new() -> Sites { Sites { nests: Map() } }

pub fn Sites.without_spoiled(self, airways: Airways) -> Sites {
  Sites { nests: @nests.filter((_, nest) => suits(airways, nest)) }
}

pub fn Sites.without_the_dead(self, book: RingBook, year: Int) -> Sites {
  Sites { nests: @nests.filter((id, _) => book.pairs[id].is_alive(year)) }
}

pub fn Sites.is_free(self, space: Nest) -> Bool {
  @nests.all((_, nest) => not nest.overlaps(space))
}

pub spec fn Sites.is_vacant(self, airways: Airways, space: Nest) -> Bool {
  suits(airways, space) and @is_free(space)
}

pub spec fn Sites.fits(self, airways: Airways, species: Species, space: Nest) -> Bool {
  space.species == species and @is_vacant(airways, space)
}

// Every place where one more nest could go. They may overlap each other.
pub fn Sites.vacancies(self, airways: Airways) -> List<Nest> {
  claim every space: Nest { result.has(space) == @is_vacant(airways, space) }

  suitable = suitable_nests(airways, :guillemot)
    + suitable_nests(airways, :kittiwake)
    + suitable_nests(airways, :puffin)
  suitable.filter(space => @is_free(space))
}

// Gives a pair a space that's free.
pub fn Sites.settle(edit self, id: Int, space: Nest) {
  proved require @is_free(space)
  claim @nests.get(id) == space
  claim every other: Int { other == id or @nests.get(other) == (old @nests).get(other) }

  @nests[id] = space
}
