// The tool in hand, the stroke that's under way, and Undo and Redo.
import extra/undo { History }
import ../rules/cliff { Cliff, Place }
import ../rules/stroke { Stroke }
import ../tools { Tool }
import ./looking_back
import ./saving

var held_tool = Tool.ledge
var stroke: Stroke? = none
var history = History<Cliff>.new(200)

pub live tool = if looking_back.is_active { Tool.watch } else { @held_tool }
pub live is_mid_stroke = @stroke is not none
pub live can_undo = not looking_back.is_active and @history.can_undo()
pub live can_redo = not looking_back.is_active and @history.can_redo()

// The cliff as it's built, with what the stroke has done so far.
pub live cliff = @stroke?.cliff else saving.built

pub fn take_up(chosen: Tool) {
  if looking_back.is_active { return }
  finish_stroke()
  @held_tool = chosen
}

// The tile that the tool is on, if the pointer is on this one.
pub fn aim(pointed: Place) -> Place { @stroke?.aim(pointed) else pointed }

pub fn target(pointed: Place) -> Place? {
  if @is_mid_stroke { none } else { @cliff.target(pointed, try @tool.lays) }
}

pub fn begin_stroke(place: Place, in_view: [Place]) {
  finish_stroke()
  @stroke = Stroke(saving.built, @tool.lays else return, place, in_view)
}

pub fn extend_stroke(place: Place, in_view: [Place]) {
  if edit @stroke is some(stroke) { stroke.extend(place, in_view) }
}

pub fn finish_stroke() {
  finished = @stroke.take() else return
  if finished.cliff == saving.built { return }
  @history.record(saving.built)
  saving.save_cliff(finished.cliff)
}

pub fn abandon_stroke() { @stroke = none }

// Undo is for the cliff alone. The years can't be taken back.
pub fn undo() {
  if looking_back.is_active { return }
  finish_stroke()
  var earlier = copy saving.built
  if @history.undo(edit earlier) { saving.save_cliff(earlier) }
}

pub fn redo() {
  if looking_back.is_active { return }
  finish_stroke()
  var later = copy saving.built
  if @history.redo(edit later) { saving.save_cliff(later) }
}

// These belong to a cliff that has been replaced, here or in another tab.
pub fn forget_edits() {
  abandon_stroke()
  @history.clear()
}
