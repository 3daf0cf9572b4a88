// The canvas.
import browser
import ./game
import ./scene/camera { Camera }
import ./scene/painter { Painter, Still }

var camera = Camera {}

fn animate(canvas: HTMLCanvasElement) {
  var painter = Painter.on(canvas) else return
  loop {
    now = await Window.next_frame()
    measure(canvas)
    painter.paint(
      Still { camera: @camera, cliff: game.cliff, residents: game.residents },
      now / 1000.0,
    )
  }
}

fn measure(canvas: HTMLCanvasElement) {
  measured = Camera {
    ..@camera,
    width: F64(canvas.client_width),
    height: F64(canvas.client_height),
    pixel_ratio: min(window.device_pixel_ratio, 2.0),
  }

  if measured != @camera { @camera = measured }
}

pub view Stage() {
  <div class="stage">
    <canvas role="img" aria-label="The sea stack" on.mount={await animate(element)}></canvas>
  </div>
}
