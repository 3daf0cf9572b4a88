// Puts each frame together.
import browser
import ../rules/approach { Airways }
import ../rules/colony { Resident }
import ../rules/nests { Species }
import ./birds { Stencils }
import ./camera { Camera }
import ./flock { Flock }
import ./guides { Guides, paint_guides }
import ./kinship { Kinship, paint_kinship }
import ./pen { Pen, look_through }
import ./rock
import ./sea
import ./traffic

// What there is to see. `offshore` has the number of pairs of each species that are on the water.
pub data Scene { airways: Airways, year: Int, residents: List<Resident>, offshore: List<Int> }

// `backing` is a hidden canvas that keeps the picture of the stack from one frame to the next.
pub type Painter {
  pen: Pen,
  backing: Pen,
  stencils: Stencils,
  flock: Flock = Flock {},
  scene: Scene? = none,
  camera: Camera? = none,
}

pub fn Painter.on(canvas: HTMLCanvasElement) -> Painter? {
  hidden = try document.create_element("canvas").as<HTMLCanvasElement>()
  Painter {
    pen: try canvas.get_context("2d"),
    backing: try hidden.get_context("2d"),
    stencils: Stencils(),
  }
}

pub fn Painter.paint(edit self, scene: Scene, camera: Camera, time: F64) {
  has_changed = @scene != scene
  if has_changed { @follow(scene, time) }
  if has_changed or @camera != camera { @paint_backing(scene, camera) }

  look_through(@pen, camera)
  sea.paint_backdrop(@pen, camera, time)
  @pen.reset_transform()
  @pen.draw_image(@backing.canvas, 0, 0)
  look_through(@pen, camera)
  sea.paint_surf(@pen, scene.airways.cliff, time)
  @paint_birds(scene, time)
}

pub fn Painter.annotate(self, kinship: Kinship, guides: Guides) {
  paint_kinship(@pen, kinship)
  paint_guides(@pen, guides)
}

fn Painter.follow(edit self, scene: Scene, time: F64) {
  @flock.follow(scene.airways, scene.year, scene.residents, time)
  @scene = scene
}

fn Painter.paint_backing(edit self, scene: Scene, camera: Camera) {
  for pen in [@pen, @backing] { wipe(pen, camera) }

  look_through(@backing, camera)
  rock.paint_cliff(@backing, scene.airways.cliff)
  for it in scene.residents { birds.paint_traces(@backing, it.nest, it.years) }

  @camera = camera
}

fn Painter.paint_birds(self, scene: Scene, time: F64) {
  traffic.paint_nests(@pen, @stencils, @flock, time)
  for species in Species.all {
    traffic.paint_raft(@pen, @stencils, species, scene.offshore[Int(species)], time)
  }

  traffic.paint_flights(@pen, @stencils, @flock, time)
}

// Setting a canvas's size also clears it.
fn wipe(pen: Pen, camera: Camera) {
  pen.canvas.width = max(camera.width * camera.pixel_ratio, 1.0).round()
  pen.canvas.height = max(camera.height * camera.pixel_ratio, 1.0).round()
}
