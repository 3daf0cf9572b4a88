// The sky and the sea, behind the stack and in front of it.
import browser
import math
import ../rules/cliff { Cliff, Place, columns }
import ./camera { Camera }
import ./geometry {
  horizon, jitter, left_of, noise, point, scene_height, scene_width, sea_level, tile_size,
}
import ./pen { Pen, fill_across, fill_oval, fill_shape, stroke_line, use_gradient }

// Clouds and waves drift across a band this wide, which reaches past both sides of the grid.
const band_width = scene_width * 2.0

fn drifted(share: F64, distance: F64) -> F64 {
  (share * band_width + distance).floor_mod(band_width) - scene_width / 2.0
}

fn use_water(pen: Pen) {
  use_gradient(pen, horizon, scene_height + 30.0, ["#86b9c4", "#3c8ba0", "#1b566f"])
}

pub fn paint_backdrop(pen: Pen, camera: Camera, time: F64) {
  use_gradient(pen, -40.0, horizon, ["#6fb0d8", "#a9d3e6", "#dcebe8", "#fbefd6"])
  fill_across(pen, camera, camera.top_left().y, horizon + 1.0)
  for cloud in 0..9 { paint_cloud(pen, cloud, time) }

  paint_island(pen, "#b4c6cc", -260.0, 420.0, 44.0)
  paint_island(pen, "#a3b9c2", 880.0, 380.0, 30.0)
  use_water(pen)
  fill_across(pen, camera, horizon, max(camera.bottom_right().y, horizon))
  paint_ripples(pen, horizon + 3.0, sea_level, 110, time)
}

fn paint_cloud(pen: Pen, cloud: Int, time: F64) {
  size = 0.6 + noise(cloud, 1) * 0.8
  x = drifted(F64(cloud) / 9.0, time * 4.0 * size)
  base = 470.0 - (size - 0.6) * 480.0
  pen.fill_style = "rgb(255 255 255 / 0.62)"
  pen.begin_path()
  for puff in -2..=2 {
    radius = size * (36.0 - F64(puff.abs()) * 9.0 + jitter(cloud, puff) * 7.0)
    middle = x + F64(puff) * 33.0 * size
    pen.move_to(middle - radius * 1.4, base)
    pen.ellipse(middle, base, radius * 1.4, radius, 0, math.pi, 0)
  }

  pen.fill()
}

fn paint_island(pen: Pen, color: Str, left: F64, width: F64, height: F64) {
  profile = [0.0, 0.55, 0.7, 0.95, 1.0, 0.8, 0.84, 0.6, 0.66, 0.5, 0.42, 0.0]
  fill_shape(pen, color, List.filled_by(profile.size, i => {
    share = (F64(i) - 0.8).clamp(-0.1, 9.5) / 9.5
    point(left + width * share, horizon + 1.0 - profile[i] * height)
  }))
}

fn paint_ripples(pen: Pen, top: F64, bottom: F64, count: Int, time: F64) {
  for ripple in 0..count {
    y = top + (bottom - top) * noise(ripple, count)
    nearness = (y - horizon) / (sea_level - horizon)
    x = drifted(noise(ripple, count, 1), time * (2.0 + 5.0 * nearness))
    pen.global_alpha = 0.2 + 0.18 * (time * 0.9 + F64(ripple)).sin()
    stroke_line(pen, "#fff", 0.7 + nearness, [point(x, y), point(x + 8.0 + 26.0 * nearness, y)])
  }

  pen.global_alpha = 1
}

fn swell(x: F64, time: F64) -> F64 {
  sea_level + 2.6 * (x / 34.0 + time * 1.3).sin() + 1.6 * (x / 15.0 - time * 0.9).sin()
}

// The near water hides the foot of the stack, and breaks white against it.
pub fn paint_surf(pen: Pen, cliff: Cliff, time: F64) {
  use_water(pen)
  pen.begin_path()
  pen.move_to(-20, sea_level + 40.0)
  for step in -2..=columns * 4 + 2 {
    x = F64(step) * tile_size / 4.0
    pen.line_to(x, swell(x, time))
  }

  pen.line_to(scene_width + 20.0, sea_level + 40.0)
  pen.fill()
  for column in 0..columns {
    if cliff.at(Place { column, row: 0 }) != :air { paint_foam(pen, column, time) }
  }

  paint_ripples(pen, sea_level + 10.0, sea_level + 150.0, 70, time)
}

fn paint_foam(pen: Pen, column: Int, time: F64) {
  for streak in 0..5 {
    depth = F64(streak)
    pen.fill_style = "rgb(12 40 56 / {0.26 - depth * 0.05})"
    pen.fill_rect(
      left_of(column) + 5.0 * (time + depth * 2.0).sin(),
      sea_level + 5.0 + depth * 8.0,
      tile_size,
      6.5 - depth,
    )
  }

  for bubble in 0..5 {
    x = left_of(column) + F64(bubble) * 9.0 + jitter(column, bubble) * 3.0
    surge = 1.0 + 0.35 * (time * 1.7 + noise(column, bubble, 1) * 6.0).sin()
    fill_oval(
      pen,
      "rgb(244 251 250 / 0.85)",
      point(x, swell(x, time) + 1.0),
      8.0 * surge,
      2.4 * surge,
    )
  }
}
