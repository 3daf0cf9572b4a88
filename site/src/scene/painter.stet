// Puts each frame together.
import browser
import ../rules/cliff { Cliff }
import ../rules/colony { Resident }
import ./birds { Stencils }
import ./camera { Camera }
import ./guides { Guides, paint_guides }
import ./pen { Pen, look_through }
import ./rock
import ./sea

// All that the picture of the stack depends on.
pub data Still { camera: Camera, cliff: Cliff, residents: List<Resident> }

// `backing` is a hidden canvas that keeps the picture of `painted` from one frame to the next.
pub type Painter { pen: Pen, backing: Pen, stencils: Stencils, painted: Still? = none }

pub fn Painter.on(canvas: HTMLCanvasElement) -> Painter? {
  hidden = try document.create_element("canvas").as<HTMLCanvasElement>()
  Painter {
    pen: try canvas.get_context("2d"),
    backing: try hidden.get_context("2d"),
    stencils: Stencils(),
  }
}

pub fn Painter.paint(edit self, still: Still, guides: Guides, time: F64) {
  if @painted != still { @paint_still(still) }
  look_through(@pen, still.camera)
  sea.paint_backdrop(@pen, still.camera, time)
  @pen.reset_transform()
  @pen.draw_image(@backing.canvas, 0, 0)
  look_through(@pen, still.camera)
  sea.paint_surf(@pen, still.cliff, time)
  for it in still.residents {
    birds.paint_sitter(@pen, @stencils, it.id, it.nest, it.has_chick, time)
  }

  paint_guides(@pen, guides)
}

fn Painter.paint_still(edit self, still: Still) {
  for pen in [@pen, @backing] { wipe(pen, still.camera) }

  look_through(@backing, still.camera)
  rock.paint_cliff(@backing, still.cliff)
  for it in still.residents { birds.paint_traces(@backing, it.nest, it.years) }

  @painted = still
}

// Setting a canvas's size also clears it.
fn wipe(pen: Pen, camera: Camera) {
  pen.canvas.width = max(camera.width * camera.pixel_ratio, 1.0).round()
  pen.canvas.height = max(camera.height * camera.pixel_ratio, 1.0).round()
}
