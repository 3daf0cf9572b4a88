// The page's state: one cliff, and the colony that lives on it.
import ./rules/approach { Airways }
import ./rules/cliff { Cliff }
import ./rules/colony { Colony }
import ./rules/stacks { Stack }

pub var cliff = Stack.arch.cliff()
pub var colony = opening_colony

pub live airways = Airways(@cliff)
pub live residents = @colony.residents(@airways)

// A first visit finds the birds already settled in, with room left to grow.
const opening_colony = settle(Stack.arch.cliff(), 8)

fn settle(on: Cliff, years: Int) -> Colony {
  var settled = Colony(7)
  for _ in 0..years { settled.next_spring(Airways(on)) }

  settled
}

pub fn next_spring() { @colony.next_spring(@airways) }
