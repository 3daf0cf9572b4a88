// What the pointer and the arrow keys do on the canvas. A press that nobody aimed at it never gets
// here, since stray_presses.stet has dropped it.
import extra/gestures { Motion, Pointers }
import ./cliff_canvas
import ./game/building
import ./journal/pair_card
import ./rules/cliff { Place, columns, every_place, rows }
import ./scene/camera { Camera }
import ./scene/geometry { Point, center_of, place_under, point, tile_size, unit_size }
import ./watching

pub var camera = Camera {}

// The point of the scene that the pointer is over, or that the arrow keys have reached.
pub var cursor: Point? = none

var pointers = Pointers.new()

// The pointer that began the stroke. No other may steer it.
var drawing_pointer: Int? = none

pub fn resize(width: F64, height: F64, pixel_ratio: F64) {
  if (width, height, pixel_ratio) == (@camera.width, @camera.height, @camera.pixel_ratio) { return }
  @camera = @camera.resized(width, height, pixel_ratio)
}

fn track(event: PointerEvent) -> Point {
  at = @camera.to_scene(point(event.x, event.y))
  @cursor = at
  at
}

// The canvas may show only part of the scene, and a page that's scrolled only part of the canvas.
fn places_in_view() -> List<Place> {
  canvas = cliff_canvas.box()
  (width, height) = Window.size()
  window_from = point(-canvas.x, -canvas.y)
  window_to = window_from + point(F64(width), F64(height))
  every_place().filter(place => @camera.shows(place, window_from, window_to))
}

pub fn press(event: PointerEvent) {
  if event.button != 0 { return }
  @pointers.press(event)

  // A second finger means a pinch, so the first one wasn't meant to build.
  if @pointers.count() > 1 { return abandon() }

  at = track(event)
  if building.tool == :watch { return }
  @drawing_pointer = event.id
  building.begin_stroke(place_under(at), places_in_view())
}

pub fn move(event: PointerEvent) {
  motion = @pointers.move(event)
  if motion is some(it) and (building.tool == :watch or it.pointer_count > 1) { @camera.follow(it) }

  at = track(event)
  if @drawing_pointer == event.id { building.extend_stroke(place_under(at), places_in_view()) }
}

pub fn lift(event: PointerEvent) {
  is_tap = @pointers.lift(event)
  if @drawing_pointer == event.id {
    @drawing_pointer = none
    building.finish_stroke()
  } else if is_tap and building.tool == :watch {
    pick_bird(track(event))
  }
}

// Where there's no bird, this stops following.
fn pick_bird(at: Point) {
  resident = watching.resident_at(at) else return watching.stop_following()
  watching.follow(resident.id)
  pair_card.bring_into_view()
}

pub fn cancel(event: PointerEvent) {
  @pointers.cancel(event)
  abandon()
}

pub fn abandon() {
  @drawing_pointer = none
  building.abandon_stroke()
}

pub fn turn_wheel(event: PointerEvent) {
  event.prevent_default()
  @camera.follow(gestures.wheel(event, always_zooms: true))
  _ = track(event)
}

// A factor of 0 goes all the way out.
pub fn zoom_by(factor: F64) {
  @camera.follow(Motion {
    x: @camera.width / 2.0,
    y: @camera.height / 2.0,
    scale: max(factor, 0.01),
  })
}

// A finger leaves as soon as it lifts, and what it touched should stay described.
pub fn leave(event: PointerEvent) {
  if not event.touch { @cursor = none }
}

pub fn press_key(event: KeyEvent) {
  if event.ctrl or event.meta or event.alt { return }

  // Guillemots are a unit apart, and each has to be within reach.
  stride = if building.tool == :watch { unit_size } else { tile_size }
  match event.key {
    "ArrowLeft" => step(point(-stride, 0.0), event.shift)
    "ArrowRight" => step(point(stride, 0.0), event.shift)
    "ArrowUp" => step(point(0.0, -tile_size), event.shift)
    "ArrowDown" => step(point(0.0, tile_size), event.shift)
    "Enter" | " " => use_tool()
    else => return
  }

  event.prevent_default()
  event.stop_propagation()
}

// The first press only shows the cursor.
fn step(by: Point, uses_tool: Bool) {
  next = @cursor.map(at => at + by) else center_of(Place { column: columns / 2, row: rows / 2 })
  at = if place_under(next).is_inside() {
    next
  } else {
    center_of(nearest_inside(place_under(next)))
  }

  @cursor = at
  @camera.center_on(at)
  if uses_tool { use_tool() }
}

fn nearest_inside(place: Place) -> Place {
  Place { column: place.column.clamp(0, columns - 1), row: place.row.clamp(0, rows - 1) }
}

fn use_tool() {
  at = @cursor else return
  if building.tool == :watch { return pick_bird(at) }
  building.begin_stroke(place_under(at), places_in_view())
  building.finish_stroke()
}
