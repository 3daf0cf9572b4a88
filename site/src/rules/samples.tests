// The cliffs, grown colonies and old saves that tests share. To place pairs by hand, see
// layout.tests.
import ./approach { Airways }
import ./cliff { Cliff }
import ./colony { Colony }
import ./stacks { Stack }

// The picture is lifted by two rows, clear of the waves.
pub fn dry(picture: Str) -> Airways { Airways(Cliff.from_picture("{picture}\n.\n.")) }

// This has room for every species.
pub const mixed = "\"\"\"..._.__\n###.______"

pub fn grown(picture: Str, years: Int, seed: u32 = 1) -> Colony {
  var colony = Colony(seed)
  airways = dry(picture)
  for _ in 0..years { colony.next_spring(airways) }

  colony
}

// A first visit's colony, if nothing is built until this year.
pub fn first_colony_in(year: Int) -> Colony {
  var colony = Colony(7)
  arch = Airways(Stack.arch.cliff())
  for _ in 0..year { colony.next_spring(arch) }

  colony
}

// What a first visit found before families settled together, as that release saved it.
pub const golden_year_8: Str = embed "golden/year_8.json"

// The first release wrote this, before a save was checked against its ring book. It has pairs that
// have moved, waited and died, ancestors that are long dead, and families that are forgotten.
pub const golden_year_50: Str = embed "golden/year_50.json"
