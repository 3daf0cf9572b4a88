// The page's state: one cliff, and the colony that lives on it.
import extra/undo { History }
import ./rules/approach { Airways }
import ./rules/cliff { Cliff, Place }
import ./rules/colony { Colony }
import ./rules/stacks { Stack }
import ./rules/stroke { Stroke }
import ./tools { Tool }

var built = Stack.arch.cliff()
pub var colony = opening_colony()

pub var tool = Tool.ledge
var stroke: Stroke? = none
var history = History<Cliff>.new(200)

pub live cliff = @stroke?.cliff else @built
pub live airways = Airways(@cliff)
pub live residents = @colony.residents(@airways)

pub live is_building = @stroke is not none
pub live can_undo = @history.can_undo()
pub live can_redo = @history.can_redo()

// A first visit finds the birds already settled in, with room left to grow.
fn opening_colony() -> Colony {
  var settled = Colony(7)
  arch = Airways(Stack.arch.cliff())
  for _ in 0..8 { settled.next_spring(arch) }

  settled
}

pub fn take_up(chosen: Tool) {
  finish_stroke()
  @tool = chosen
}

// The tile that the tool is on, if the pointer is on this one.
pub fn aim(pointed: Place) -> Place { @stroke?.aim(pointed) else pointed }

pub fn target(pointed: Place) -> Place? {
  if @is_building { none } else { @cliff.target(pointed, try @tool.lays) }
}

pub fn begin_stroke(place: Place) {
  finish_stroke()
  @stroke = Stroke(@built, @tool.lays else return, place)
}

pub fn extend_stroke(place: Place) {
  if edit @stroke is some(stroke) { stroke.extend(place) }
}

pub fn finish_stroke() {
  finished = @stroke.take() else return
  if finished.cliff == @built { return }
  @history.record(@built)
  @built = finished.cliff
}

pub fn abandon_stroke() { @stroke = none }

// Undo is for the cliff alone. The years can't be taken back.
pub fn undo() {
  finish_stroke()
  @history.undo(edit @built)
}

pub fn redo() {
  finish_stroke()
  @history.redo(edit @built)
}

pub fn next_spring() {
  finish_stroke()
  @colony.next_spring(@airways)
}
