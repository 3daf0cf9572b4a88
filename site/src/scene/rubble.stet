// The dust of building, and the tiles that tumble into the sea.
import browser
import ../rules/cliff { Cliff, Place, Tile, every_place }
import ./geometry { Point, center_of, jitter, noise, point, sea_level }
import ./pen { Pen, fill_oval, fill_shape }

const gravity = 1500.0
const splash_seconds = 0.6
const dust_seconds = 0.45
const longest_fall = 2.0

// `fallen` is the tile that has been taken away, if that's what happened.
data Change { place: Place, fallen: Tile?, at: F64 }

pub type Rubble { changes: List<Change> }

pub fn Rubble.new() -> Rubble { Rubble { changes: [] } }

pub fn Rubble.add(edit self, before: Cliff, after: Cliff, now: F64) {
  @changes.retain(change => now < change.at + longest_fall)
  for place in every_place().filter(it => before.at(it) != after.at(it)) {
    @changes.push(Change {
      place,
      fallen: if after.at(place) == :air { before.at(place) } else { none },
      at: now,
    })
  }
}

pub fn Rubble.paint(self, pen: Pen, time: F64) {
  for change in @changes {
    seconds = time - change.at
    if change.fallen is some(tile) {
      paint_fall(pen, change.place, tile, seconds)
    } else if seconds < dust_seconds {
      paint_dust(pen, change.place, seconds / dust_seconds)
    }
  }
}

fn paint_dust(pen: Pen, place: Place, progress: F64) {
  for puff in 0..6 {
    direction = point(jitter(place.index(), puff), jitter(place.index(), puff, 1))
    radius = 4.0 + 6.0 * progress
    at = center_of(place) + direction * (12.0 + 16.0 * progress)
    fill_oval(pen, "rgb(246 232 206 / {0.6 * (1.0 - progress)})", at, radius, radius)
  }
}

fn paint_fall(pen: Pen, place: Place, tile: Tile, seconds: F64) {
  start = center_of(place)
  fall_seconds = (2.0 * max(sea_level - start.y, 0.0) / gravity).sqrt()
  x = start.x + 24.0 * jitter(place.index()) * min(seconds, fall_seconds)
  if seconds < fall_seconds {
    paint_boulder(
      pen,
      point(x, start.y + gravity * seconds * seconds / 2.0),
      tile,
      4.0 * jitter(place.index(), 1) * seconds,
    )
  } else if seconds < fall_seconds + splash_seconds {
    paint_splash(pen, x, place.index(), (seconds - fall_seconds) / splash_seconds)
  }
}

const boulder = [
  point(-15.0, -9.0), point(-3.0, -15.0), point(14.0, -11.0), point(16.0, 6.0), point(5.0, 15.0),
  point(-13.0, 11.0),
]

fn paint_boulder(pen: Pen, at: Point, tile: Tile, angle: F64) {
  pen.save()
  pen.translate(at.x, at.y)
  pen.rotate(angle)
  fill_shape(pen, if tile == :turf { "#76523a" } else { "#93705a" }, boulder)
  fill_shape(pen, if tile == :turf { "#7fb24c" } else { "#cba680" }, boulder[..4])
  pen.restore()
}

fn paint_splash(pen: Pen, x: F64, seed: Int, progress: F64) {
  for drop in 0..7 {
    height = (60.0 + 130.0 * noise(seed, drop)) * progress * (1.0 - progress)
    at = point(x + F64(drop - 3) * (3.0 + 9.0 * progress), sea_level - height)
    fill_oval(pen, "rgb(255 255 255 / {1.0 - progress * progress})", at, 3.0, 4.0)
  }
}
