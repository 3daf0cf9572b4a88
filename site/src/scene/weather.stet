// The winter that passes between two years, and the gale that comes in some summers.
import browser
import ./camera { Camera }
import ./geometry { Point, noise, point }
import ./pen { Pen, fill_across, fill_oval, stroke_line }

// `seconds` is the time since the last year's birds left.
pub fn paint_weather(pen: Pen, camera: Camera, seconds: F64, is_stormy: Bool) {
  winter = strength(seconds, 0.0, 2.2)
  if winter > 0.0 {
    darken(pen, camera, "rgb(36 52 92 / {0.4 * winter})")
    for flake in 0..130 {
      at = falling(camera, flake, point(-50.0, 130.0) * seconds)
      fill_oval(pen, "rgb(255 255 255 / {winter})", at, 1.8, 1.8)
    }
  }

  gale = if is_stormy { strength(seconds, 4.8, 8.6) } else { 0.0 }
  if gale > 0.0 {
    darken(pen, camera, "rgb(38 48 58 / {0.42 * gale})")
    for drop in 0..170 {
      at = falling(camera, drop, point(620.0, 700.0) * seconds)
      stroke_line(pen, "rgb(226 238 246 / {0.5 * gale})", 1.0, [at, at + point(17.0, 19.0)])
    }
  }
}

// Rises from 0 to 1 and falls back, between two times.
fn strength(seconds: F64, from: F64, to: F64) -> F64 {
  (min(seconds - from, to - seconds) / 0.9).clamp(0.0, 1.0)
}

fn darken(pen: Pen, camera: Camera, color: Str) {
  pen.fill_style = color
  fill_across(pen, camera, camera.top_left().y, camera.bottom_right().y)
}

// What's blown out of one side of the view comes back in at the other.
fn falling(camera: Camera, speck: Int, blown: Point) -> Point {
  size = camera.bottom_right() - camera.top_left()
  moved =
    point(noise(speck, 1) * size.x, noise(speck, 2) * size.y) + blown * (0.6 + noise(speck, 3))
  camera.top_left() + point(moved.x.floor_mod(size.x), moved.y.floor_mod(size.y))
}
