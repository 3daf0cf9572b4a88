// Puts each frame together.
import browser
import ../rules/approach { Airways }
import ../rules/colony { Resident }
import ../rules/nests { Nest, Species }
import ./birds { Stencils }
import ./camera { Camera }
import ./chorus { Chorus }
import ./flock { Flock }
import ./guides { Guides, paint_guides }
import ./kinship { Kinship, paint_kinship }
import ./pen { Pen, look_through }
import ./rock
import ./rubble { Rubble }
import ./sea
import ./traffic
import ./weather

// What there is to see. `offshore` has the number of pairs of each species that are on the water.
pub data Scene {
  airways: Airways,
  year: Int,
  is_past: Bool,
  is_stormy: Bool,
  residents: List<Resident>,
  offshore: List<Int>,
}

// `backing` is a hidden canvas that keeps the picture of the stack from one frame to the next.
pub type Painter {
  pen: Pen,
  backing: Pen,
  stencils: Stencils,
  flock: Flock = Flock {},
  chorus: Chorus = Chorus(),
  rubble: Rubble = Rubble(),
  scene: Scene? = none,
  camera: Camera? = none,
}

pub fn Painter.on(canvas: HTMLCanvasElement) -> Painter? {
  hidden = try document.create_element("canvas").as<HTMLCanvasElement>()
  Painter {
    pen: try canvas.get_context("2d"),
    backing: try hidden.get_context("2d"),
    stencils: Stencils(),
  }
}

// Starts whatever movements a change in the scene calls for.
pub fn Painter.update(edit self, scene: Scene, camera: Camera, now: F64) {
  has_changed = @scene != scene
  if has_changed { @follow(scene, now) }
  if has_changed or @camera != camera { @paint_backing(scene, camera) }
}

// The nest of the bird that calls now, if one does.
pub fn Painter.next_call(edit self, now: F64) -> Nest? { @chorus.advance(@flock, now) }

pub fn Painter.paint(self, time: F64) {
  scene = @scene else return
  camera = @camera else return
  look_through(@pen, camera)
  sea.paint_backdrop(@pen, camera, time)
  @pen.reset_transform()
  @pen.draw_image(@backing.canvas, 0, 0)
  look_through(@pen, camera)
  sea.paint_surf(@pen, scene.airways.cliff, time)
  @rubble.paint(@pen, time)
  @paint_birds(scene, time)
  @chorus.paint(@pen, time)
  weather.paint_weather(@pen, camera, time - @flock.spring_began, scene.is_stormy)
}

pub fn Painter.annotate(self, kinship: Kinship, guides: Guides) {
  camera = @camera else return
  paint_kinship(@pen, kinship, camera.scale())
  paint_guides(@pen, guides)
}

fn Painter.follow(edit self, scene: Scene, now: F64) {
  // Looking back cuts straight to a year and back again, since no rock falls and no winter passes.
  if scene.is_past or @scene?.is_past == true {
    @flock = Flock.settled(scene.airways, scene.year, scene.residents)
    @rubble = Rubble()
    @chorus.hush()
  } else {
    if @scene is some(before) { @rubble.add(before.airways.cliff, scene.airways.cliff, now) }
    @flock.follow(scene.airways, scene.year, scene.residents, now)
  }

  @scene = scene
}

fn Painter.paint_backing(edit self, scene: Scene, camera: Camera) {
  for pen in [@pen, @backing] { wipe(pen, camera) }

  look_through(@backing, camera)
  rock.paint_cliff(@backing, scene.airways.cliff)
  for it in scene.residents { birds.paint_traces(@backing, it.nest, it.years) }

  @camera = camera
}

fn Painter.paint_birds(self, scene: Scene, time: F64) {
  traffic.paint_nests(@pen, @stencils, @flock, time)
  for species in Species.all {
    traffic.paint_raft(@pen, @stencils, species, scene.offshore[Int(species)], time)
  }

  traffic.paint_flights(@pen, @stencils, @flock, time)
}

// Setting a canvas's size also clears it.
fn wipe(pen: Pen, camera: Camera) {
  pen.canvas.width = max(camera.width * camera.pixel_ratio, 1.0).round()
  pen.canvas.height = max(camera.height * camera.pixel_ratio, 1.0).round()
}
