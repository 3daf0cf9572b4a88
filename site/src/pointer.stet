// What the pointer and the arrow keys do on the canvas.
import ./game
import ./rules/cliff { Place, columns, rows }
import ./scene/camera { Camera }
import ./watching
import ./scene/geometry { Point, center_of, place_under, point, tile_size, unit_size }

pub var camera = Camera {}

// The point of the scene that the pointer is over, or that the arrow keys have reached.
pub var cursor: Point? = none

// The pointer that began the stroke. No other may steer it.
var drawing_pointer: Int? = none

pub fn resize(width: F64, height: F64, pixel_ratio: F64) {
  resized = Camera { ..@camera, width, height, pixel_ratio }
  if resized != @camera { @camera = resized }
}

fn follow(event: PointerEvent) -> Place {
  at = @camera.to_scene(point(event.x, event.y))
  @cursor = at
  place_under(at)
}

pub fn press(event: PointerEvent) {
  if event.button != 0 or game.is_building { return }
  @drawing_pointer = event.id
  _ = follow(event)
  apply_tool()
}

pub fn move(event: PointerEvent) {
  place = follow(event)
  if @drawing_pointer == event.id { game.extend_stroke(place) }
}

pub fn lift(event: PointerEvent) {
  if @drawing_pointer != event.id { return }
  @drawing_pointer = none
  game.finish_stroke()
}

pub fn cancel() {
  @drawing_pointer = none
  game.abandon_stroke()
}

// A finger leaves as soon as it lifts, and what it touched should stay described.
pub fn leave(event: PointerEvent) {
  if not event.touch { @cursor = none }
}

pub fn press_key(event: KeyEvent) {
  if event.ctrl or event.meta or event.alt { return }

  // Guillemots are a unit apart, and each has to be within reach.
  stride = if game.tool == :watch { unit_size } else { tile_size }
  match event.key {
    "ArrowLeft" => step(point(-stride, 0.0), event.shift)
    "ArrowRight" => step(point(stride, 0.0), event.shift)
    "ArrowUp" => step(point(0.0, -tile_size), event.shift)
    "ArrowDown" => step(point(0.0, tile_size), event.shift)
    "Enter" | " " => use_tool()
    else => return
  }

  event.prevent_default()
  event.stop_propagation()
}

// The first press only shows the cursor.
fn step(by: Point, uses_tool: Bool) {
  next = @cursor.map(at => at + by) else center_of(Place { column: columns / 2, row: rows / 2 })
  place = place_under(next)
  @cursor = if place.is_inside() {
    next
  } else {
    center_of(Place {
      column: place.column.clamp(0, columns - 1),
      row: place.row.clamp(0, rows - 1),
    })
  }

  if uses_tool { use_tool() }
}

fn apply_tool() {
  at = @cursor else return
  if game.tool == :watch { watching.look_at(at) } else { game.begin_stroke(place_under(at)) }
}

fn use_tool() {
  apply_tool()
  game.finish_stroke()
}
