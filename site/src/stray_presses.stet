// Presses that would land on something that nobody aimed at, because the page has changed under the
// hand. There are two kinds, and both are stopped here.
//
// - The first half of a double click or tap may close a dialog, uncover the cliff or scroll the
//   page, and then the second half is dropped. Stet does that for one button in the place of
//   another, but the cliff and the slider act on the press.
// - A single tap on a bird may scroll the page, and then its click is dropped.
import browser
import ./cliff_canvas
import ./game/building
import ./scene/geometry { Point, point }

const longest_pause = 500ms

// How many pixels apart the two halves may be.
const mouse_reach = 12.0
const finger_reach = 44.0

// A cliff that has been scrolled has other tiles under the pointer, so it counts as another part.
type Part = dialog | cliff(top: F64) | elsewhere

// The second half of a double click is meant for the same part as the first.
data Press { at: Point, meant_for: Part, is_astray: Bool }

var latest: Press? = none

// These hear each event before its target does.
pub fn listen() {
  document.on_pointerdown(event => press(event), capture: true)
  document.on_pointerup(_ => pause_after_lift(), capture: true)
  document.on_click(event => click(event), capture: true)
}

action pause_after_lift() {
  restart if running

  await sleep(longest_pause)
}

fn just_lifted() -> Press? {
  if pause_after_lift.running { @latest } else { none }
}

fn press(event: browser.PointerEvent) {
  (at, part) = (point(event.client_x, event.client_y), part_under(event))
  reach = if event.pointer_type == "mouse" { mouse_reach } else { finger_reach }
  meant_for = if just_lifted() is some(first) and (at - first.at).length() <= reach {
    first.meant_for
  } else {
    part
  }

  @latest = Press { at, meant_for, is_astray: part != meant_for }
  if part != meant_for { drop(event) }
}

// A dropped press still ends in a click. One that's made by a key has no count.
fn click(event: browser.PointerEvent) {
  if event.detail > 0 and just_lifted() is some(it) and it.is_astray { drop(event) }
}

// A finger moves a slider by its touch, which follows the press. Listening for that on the whole
// page would hold up every scroll.
pub fn touch_slider(event: BasicEvent) {
  if @latest is some(it) and it.is_astray { event.prevent_default() }
}

// A finger's click comes after it has lifted, and goes to whatever is under it by then. Picking a
// bird may have scrolled the page, so that tap mustn't click.
pub fn lift_from_cliff(event: BasicEvent) {
  if building.tool == :watch { event.prevent_default() }
}

fn part_under(event: Event) -> Part {
  target = event.target_element else return :elsewhere
  if target.closest("dialog") is not none { return :dialog }
  if target.id == cliff_canvas.id {
    :cliff(target.get_bounding_client_rect().top)
  } else {
    :elsewhere
  }
}

fn drop(event: Event) {
  event.prevent_default()
  event.stop_propagation()
}
