// Paints the stack. It's slow enough that the stage keeps the result until something changes.
import browser
import ../rules/cliff { Cliff, Place, every_place }
import ../rules/perches { Perch, all_perches }
import ./geometry {
  Point, center_of, floor_of, jitter, left_of, noise, point, scene_height, scene_width, sea_level,
  tile_size,
}
import ./outline { Layer, outlines }
import ./pen { Pen, fill_oval, fill_shape, stroke_line, trace_line, use_gradient }
import ./turf

const slab_color = "#a98263"

pub fn paint_cliff(pen: Pen, cliff: Cliff) {
  face = path_of(cliff, :face)
  for ledge in every_place().filter(it => cliff.at(it) == :ledge) {
    paint_supports(pen, cliff, ledge)
  }

  paint_back_wall(pen, cliff, face)
  paint_face(pen, cliff, face)
  for perch in all_perches(cliff) {
    if perch.footing == :soil { turf.paint_grass(pen, perch) } else { paint_lip(pen, perch) }
  }

  paint_tide_mark(pen)
  pen.clear_rect(-50, sea_level + 8.0, scene_width + 100.0, 100)
}

fn path_of(cliff: Cliff, layer: Layer) -> Path2D {
  path = Path2D()
  for points in outlines(cliff, layer) {
    for i, at in points {
      if i == 0 { path.move_to(at.x, at.y) } else { path.line_to(at.x, at.y) }
    }

    path.close_path()
  }

  path
}

fn fill_scene(pen: Pen) {
  pen.fill_rect(-50, -50, scene_width + 100.0, scene_height + 100.0)
}

fn paint_back_wall(pen: Pen, cliff: Cliff, face: Path2D) {
  pen.save()
  pen.clip(path_of(cliff, :back_wall))
  pen.fill_style = "#8a6f5f"
  fill_scene(pen)
  paint_strata(pen)
  paint_depths(pen, cliff)
  pen.translate(5, 9)
  pen.fill_style = "rgb(28 20 30 / 0.3)"
  pen.fill(face)
  pen.restore()
}

// Cracks go deeper than ledges. They're all one stroke, so that no part is darkened twice.
fn paint_depths(pen: Pen, cliff: Cliff) {
  pen.begin_path()
  for place in every_place().filter(it => cliff.at(it) == :crack) {
    for next in [place, place.above(), place.right()].filter(it => cliff.at(it) == :crack) {
      trace_line(pen, [crooked_center(place), crooked_center(next) + point(0.0, 0.1)])
    }
  }

  pen.stroke_style = "rgb(52 50 72 / 0.55)"
  pen.line_width = 46
  pen.stroke()
}

fn crooked_center(place: Place) -> Point {
  center_of(place) + point(4.0 * jitter(place.column, place.row), 0.0)
}

fn paint_face(pen: Pen, cliff: Cliff, face: Path2D) {
  pen.save()
  pen.clip(face)
  use_gradient(pen, 60.0, sea_level, ["#d2b08a", "#c19872", "#a67f62"])
  fill_scene(pen)
  paint_strata(pen)
  for place in every_place() {
    if cliff.at(place) == :rock { paint_crag(pen, place) }
  }

  turf.paint_soil(pen, cliff, path_of(cliff, :soil))
  paint_rim(pen, face, "rgb(58 38 52 / 0.14)", point(-26.0, -5.0))
  paint_rim(pen, face, "rgb(58 38 52 / 0.22)", point(-8.0, -4.0))
  paint_rim(pen, face, "rgb(255 240 205 / 0.4)", point(4.0, 1.0))
  pen.restore()
}

// Tints the part of a shape that it would uncover if it were moved by `shift`.
fn paint_rim(pen: Pen, shape: Path2D, color: Str, shift: Point) {
  outside = Path2D(shape)
  outside.rect(-100, -100, scene_width + 200.0, scene_height + 200.0)
  pen.save()
  pen.translate(shift.x, shift.y)
  pen.fill_style = color
  pen.fill(outside, :evenodd)
  pen.restore()
}

// The beds of sandstone run through the whole scene, so separate stacks look like one worn cliff.
fn paint_strata(pen: Pen) {
  for bed in 0..48 {
    top = bedding_plane(bed)
    tint = if noise(bed, 7) < 0.5 { "112 58 40" } else { "255 238 208" }
    fill_shape(pen, "rgb({tint} / {0.2 * noise(bed, 8)})", top + bedding_plane(bed + 1).reversed())
    stroke_line(pen, "rgb(70 44 36 / {0.24 * noise(bed, 9)})", 1.0, top)
  }
}

fn bedding_plane(bed: Int) -> List<Point> {
  y = F64(bed) * 16.0 + 6.0 * jitter(bed) - 10.0
  List.filled_by(24, i => point(F64(i - 1) * 48.0, y - F64(i) * 1.1 + 2.4 * jitter(bed, i)))
}

// Some tiles get a joint with a shaded facet beside it, and some get lichen.
fn paint_crag(pen: Pen, place: Place) {
  (a, b) = (place.column, place.row)
  top = center_of(place) + point(14.0 * jitter(a, b, 1), 14.0 * jitter(a, b, 2) - 16.0)
  if noise(a, b, 3) < 0.55 {
    length = 16.0 + 40.0 * noise(a, b, 4)
    knee = top + point(4.0 * jitter(a, b, 5), length * 0.5)
    foot = top + point(4.0 * jitter(a, b, 6), length)
    width = 8.0 + 14.0 * noise(a, b, 7)
    fill_shape(pen, "rgb(70 42 44 / 0.11)", [
      top,
      knee,
      foot,
      foot - point(width, 4.0),
      top - point(width * 0.6, -5.0),
    ])
    fill_shape(pen, "rgb(255 240 214 / 0.12)", [top, knee, foot, knee + point(width * 0.7, -3.0)])
    stroke_line(pen, "rgb(66 42 38 / 0.3)", 1.1, [top, knee, foot])
  }

  if noise(a, b, 8) < 0.2 and b > 2 {
    for spot in 0..6 {
      at = top + point(9.0 * jitter(a, b, 10 + spot), 16.0 + 5.0 * jitter(a, b, 20 + spot))
      fill_oval(pen, "rgb(226 170 48 / 0.55)", at, 1.2 + 2.0 * noise(a, b, 30 + spot), 1.4)
    }
  }
}

// A ledge that juts into the air is rooted in the rock at its end, and propped from below. These
// shapes are measured from the left end of its floor, and mirrored for the right.
const root = [point(-26.0, -6.0), point(-8.0, -24.0), point(3.0, 8.0), point(-14.0, 6.0)]
const prop = [point(-12.0, 2.0), point(32.0, 2.0), point(21.0, 15.0), point(-12.0, 34.0)]

fn paint_supports(pen: Pen, cliff: Cliff, ledge: Place) {
  for (beside, inward) in [(ledge.left(), 1.0), (ledge.right(), -1.0)] {
    end = center_of(ledge) + point(-inward, 1.0) * (tile_size / 2.0)
    for (anchor, shape) in [(beside, root), (beside.below(), prop)] {
      if not Layer.back_wall.covers(cliff, anchor) { continue }
      fill_shape(pen, "#8a6850", shape.map(at => end + point(at.x * inward, at.y)))
    }
  }
}

// The slab that birds stand on, with the sun along its edge.
fn paint_lip(pen: Pen, perch: Perch) {
  (left, right, y) = (left_of(perch.from) - 2.0, left_of(perch.to) + 2.0, floor_of(perch.row))
  var slab: List<Point> = [point(right, y), point(left, y)]
  for unit in perch.first_unit()..=perch.end_unit() {
    x = (F64(unit) * tile_size / 3.0).clamp(left + 4.0, right - 4.0)
    slab.push(point(x, y + 8.0 + 2.2 * jitter(unit, perch.row)))
  }

  pen.save()
  pen.global_composite_operation = :source_atop
  fill_shape(pen, "rgb(40 26 36 / 0.28)", slab.map(at => at + point(2.0, 4.0)))
  pen.restore()
  fill_shape(pen, slab_color, slab)
  stroke_line(pen, "#ecd9b8", 2.6, [point(left + 1.0, y + 1.0), point(right - 1.0, y + 1.0)])
}

// Black weed shows how high the waves come.
fn paint_tide_mark(pen: Pen) {
  pen.save()
  pen.global_composite_operation = :source_atop
  for (height, color) in [
    (floor_of(2) + 16.0, "rgb(34 36 44 / 0.36)"),
    (sea_level - 17.0, "rgb(30 52 36 / 0.55)"),
  ] {
    edge = List.filled_by(90, i => point(F64(i - 2) * 12.0, height + 3.5 * jitter(i, 40)))
    fill_shape(
      pen,
      color,
      edge + [point(scene_width + 50.0, scene_height), point(-50.0, scene_height)],
    )
  }

  pen.restore()
}
