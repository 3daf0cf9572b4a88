// Which part of the scene the canvas shows.
import extra/gestures { Motion }
import extra/zoomable/zoom { Extent, Zoom, drawn_at }
import ../rules/cliff { Place }
import ./geometry { Point, floor_of, left_of, point, scene_height, scene_width }

pub const closest_zoom = 4.0

// The canvas's size is in CSS pixels, each of which is `pixel_ratio` of the screen's own.
pub data Camera { width: F64 = 1.0, height: F64 = 1.0, pixel_ratio: F64 = 1.0, zoom: Zoom = Zoom() }

// The scale at which the whole scene just fits.
fn Camera.fit(self) -> F64 { max(min(@width / scene_width, @height / scene_height), 0.01) }

fn Camera.across(self) -> Extent { Extent(@width, scene_width * @fit()) }
fn Camera.down(self) -> Extent { Extent(@height, scene_height * @fit()) }

pub fn Camera.scale(self) -> F64 { @fit() * @zoom.scale }

// Where on the canvas the scene's origin is.
pub fn Camera.origin(self) -> Point {
  point(
    drawn_at(0.0, @zoom.x, @zoom.scale, @across()),
    drawn_at(0.0, @zoom.y, @zoom.scale, @down()),
  )
}

pub fn Camera.to_scene(self, pixel: Point) -> Point { (pixel - @origin()) / @scale() }

// The corners of what's in view.
pub fn Camera.top_left(self) -> Point { @to_scene(Point {}) }
pub fn Camera.bottom_right(self) -> Point { @to_scene(point(@width, @height)) }

// Whether some of a tile is drawn on the canvas, between these two pixels. It takes half a pixel,
// so that rounding can't bring in a tile that only touches the edge.
pub fn Camera.shows(self, place: Place, from: Point, to: Point) -> Bool {
  start = @origin() + point(left_of(place.column), floor_of(place.row + 1)) * @scale()
  end = @origin() + point(left_of(place.column + 1), floor_of(place.row)) * @scale()
  width = min(min(end.x, to.x), @width) - max(max(start.x, from.x), 0.0)
  height = min(min(end.y, to.y), @height) - max(max(start.y, from.y), 0.0)
  min(width, height) >= 0.5
}

pub fn Camera.follow(edit self, motion: Motion) {
  (across, down) = (@across(), @down())
  @zoom.follow(motion, across, down, closest_zoom)
}

pub fn Camera.center_on(edit self, at: Point) {
  @zoom = Zoom(@zoom.scale, at.x / scene_width, at.y / scene_height)
  @keep_in_frame()
}

pub fn Camera.resized(self, width: F64, height: F64, pixel_ratio: F64) -> Camera {
  var resized = Camera { ..self, width, height, pixel_ratio }
  resized.keep_in_frame()
  resized
}

// A Zoom stops at the scene's edges only as it follows a motion, so this gives it an empty one.
fn Camera.keep_in_frame(edit self) { @follow(Motion { x: @width / 2.0, y: @height / 2.0 }) }
