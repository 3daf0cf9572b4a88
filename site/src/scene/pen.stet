// Small things to do with a canvas's pen.
import browser
import math { tau }
import ./camera { Camera }
import ./geometry { Point }

pub type Pen = CanvasRenderingContext2D

// After this, the pen takes the scene's coordinates.
pub fn look_through(pen: Pen, camera: Camera) {
  (scale, origin) = (camera.scale() * camera.pixel_ratio, camera.origin() * camera.pixel_ratio)
  pen.set_transform(scale, 0, 0, scale, origin.x, origin.y)
  pen.line_cap = :round
  pen.line_join = :round
}

pub fn trace_line(pen: Pen, points: [Point]) {
  for i, at in points {
    if i == 0 { pen.move_to(at.x, at.y) } else { pen.line_to(at.x, at.y) }
  }
}

pub fn fill_shape(pen: Pen, color: Str, points: [Point]) {
  pen.fill_style = color
  pen.begin_path()
  trace_line(pen, points)
  pen.fill()
}

pub fn stroke_line(pen: Pen, color: Str, width: F64, points: [Point]) {
  pen.stroke_style = color
  pen.line_width = width
  pen.begin_path()
  trace_line(pen, points)
  pen.stroke()
}

pub fn fill_oval(pen: Pen, color: Str, center: Point, across: F64, down: F64) {
  pen.fill_style = color
  pen.begin_path()
  pen.ellipse(center.x, center.y, across, down, 0, 0, tau)
  pen.fill()
}

pub fn stroke_ring(pen: Pen, color: Str, width: F64, center: Point, radius: F64) {
  pen.stroke_style = color
  pen.line_width = width
  pen.begin_path()
  pen.arc(center.x, center.y, radius, 0, tau)
  pen.stroke()
}

// A dark edge makes a line show against both sky and rock.
pub fn stroke_outlined(pen: Pen, color: Str, width: F64) {
  pen.stroke_style = "rgb(30 24 20 / 0.6)"
  pen.line_width = width + 2.0
  pen.stroke()
  pen.stroke_style = color
  pen.line_width = width
  pen.stroke()
}

// Fills with colors that are spread evenly from `top` to `bottom`.
pub fn use_gradient(pen: Pen, top: F64, bottom: F64, colors: [Str]) {
  gradient = pen.create_linear_gradient(0, top, 0, bottom)
  for i, color in colors {
    gradient.add_color_stop(F64(i) / F64(colors.size - 1), color)
  }

  pen.fill_style = gradient
}

// Fills all that's in view between two heights.
pub fn fill_across(pen: Pen, camera: Camera, top: F64, bottom: F64) {
  (left, right) = (camera.top_left().x, camera.bottom_right().x)
  pen.fill_rect(left, top, right - left, bottom - top)
}
