// The stack that the page shows, which is a past year's while someone is looking back. What saves
// and changes it is in game/.
import ./game/building
import ./game/looking_back
import ./game/saving
import ./rules/approach { Airways }
import ./rules/neighborhoods { find_neighborhoods, neighbors_of }
import ./rules/stacks { Stack }

pub live colony = looking_back.past?.colony else saving.present
pub live cliff = looking_back.past?.cliff else building.cliff
pub live airways = Airways(@cliff)
pub live residents = @colony.residents(@airways)
pub live neighborhoods = find_neighborhoods(neighbors_of(@colony.book, @residents))

pub fn start_over(stack: Stack) {
  building.forget_edits()
  saving.save_cliff(stack.cliff())
  saving.save_empty_colony()
}
