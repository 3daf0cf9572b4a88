// The canvas, and the loop that keeps it painted.
import browser
import extra/zoomable/buttons
import ./annotations
import ./cliff_canvas
import ./game
import ./game/looking_back
import ./pointer
import ./rules/nests { Species }
import ./scene/camera { closest_zoom }
import ./scene/painter { Painter, Scene }
import ./sound
import ./stray_presses
import ./year_slider { PastSign }

// Someone who asks for less motion is always shown this moment, by which every bird has landed.
const long_after = 1.0e8

live scene = Scene {
  airways: game.airways,
  year: game.colony.year,
  is_past: looking_back.is_active,
  is_stormy: game.colony.latest_census().is_stormy,
  residents: game.residents,
  offshore: Species.all.map(species => game.colony.offshore(game.airways, species)),
}

fn animate(canvas: HTMLCanvasElement) {
  var painter = Painter.on(canvas) else return
  loop {
    now = (await Window.next_frame()) / 1000.0

    // Beyond two pixels to one, a sharper picture isn't worth the slower frames.
    pointer.resize(
      F64(canvas.client_width),
      F64(canvas.client_height),
      min(window.device_pixel_ratio, 2.0),
    )
    painter.update(@scene, pointer.camera, now)
    if painter.next_call(now) is some(nest) { sound.call_from(nest) }
    painter.paint(
      if Window.matches_media("(prefers-reduced-motion: reduce)") { long_after } else { now }
    )
    painter.annotate(annotations.kinship, annotations.guides)
  }
}

pub view Stage() {
  <div class="stage">
    <canvas
      id={cliff_canvas.id}
      role="application"
      aria-label="The sea stack"
      aria-description="The arrow keys move, and Enter uses the tool."
      tabindex="0"
      on.mount={await animate(element)}
      on.pointerdown={pointer.press(event)}
      on.pointermove={pointer.move(event)}
      on.pointerup={pointer.lift(event)}
      on.touchend={stray_presses.lift_from_cliff(event)}
      on.pointercancel={pointer.cancel(event)}
      on.wheel={pointer.turn_wheel(event)}
      on.pointerleave={pointer.leave(event)}
      on.keydown={pointer.press_key(event)}
    ></canvas>
    <PastSign/>
    <buttons.Buttons
      can_zoom_in={pointer.camera.zoom.scale < closest_zoom}
      can_zoom_out={pointer.camera.zoom.scale > 1.0}
      on.zoom={pointer.zoom_by(value)}
    />
  </div>
  <p class="caption" role="status">{annotations.caption}</p>
}
