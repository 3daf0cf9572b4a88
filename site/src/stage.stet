// The canvas, and the loop that keeps it painted.
import browser
import ./game
import ./pointer
import ./rules/cliff { Place }
import ./rules/nests { Species, place_flaw }
import ./rules/perches { Perch, all_perches, perch_at }
import ./scene/geometry { center_of, place_under }
import ./scene/guides { Guides }
import ./scene/painter { Painter, Scene }
import ./scene/route { Route }
import ./words

live scene = Scene {
  airways: game.airways,
  year: game.colony.year,
  residents: game.residents,
  offshore: Species.all.map(species => game.colony.offshore(game.airways, species)),
}

live aimed_at = pointer.cursor.map(at => game.aim(place_under(at)))
live perch = if @aimed_at is some(place) { perch_at(game.cliff, place) } else { none }

live caption =
  @perch.map(it => words.describe_perch(game.airways, it, game.residents)) else game.tool.hint

live walled_in =
  all_perches(game.cliff).filter(it => place_flaw(game.airways, it.first_place()) == :no_approach)

live guides = Guides {
  cursor: @aimed_at,
  target: if @aimed_at is some(place) { game.target(place) } else { none },
  perch: @perch,
  approach: @approach,
  walled_in: @walled_in,
}

live approach = approach_to(@aimed_at, @perch)

fn approach_to(aimed_at: Place?, perch: Perch?) -> Route? {
  if perch is none { return none }
  place = try aimed_at
  Route.to(game.airways, place, center_of(place), 0.5)
}

fn animate(canvas: HTMLCanvasElement) {
  var painter = Painter.on(canvas) else return
  loop {
    now = await Window.next_frame()

    // Beyond two pixels to one, a sharper picture isn't worth the slower frames.
    pointer.resize(
      F64(canvas.client_width),
      F64(canvas.client_height),
      min(window.device_pixel_ratio, 2.0),
    )
    painter.paint(@scene, pointer.camera, @guides, now / 1000.0)
  }
}

pub view Stage() {
  <div class="stage">
    <canvas
      role="application"
      aria-label="The sea stack"
      aria-description="The arrow keys move, and Enter uses the tool."
      tabindex="0"
      on.mount={await animate(element)}
      on.pointerdown={pointer.press(event)}
      on.pointermove={pointer.move(event)}
      on.pointerup={pointer.lift(event)}
      on.pointercancel={pointer.cancel()}
      on.pointerleave={pointer.leave(event)}
      on.keydown={pointer.press_key(event)}
    ></canvas>
  </div>
  <p class="caption" role="status">{@caption}</p>
}
