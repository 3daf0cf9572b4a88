// The outlines of the neighborhoods, and their labels.
import browser
import ../rules/family_colors { FamilyColor }
import ../rules/nests { Nest }
import ./geometry { Point, floor_of, point, scene_width, unit_size }
import ./highlight { highlight }
import ./pen { Pen, stroke_outlined, trace_line }

// A neighborhood as it's drawn.
pub data District { name: Text, color: FamilyColor, border: List<Point>, is_highlighted: Bool }

// The corners of the tightest line that goes round these nests, with their birds and their bands.
pub fn border_round(nests: [Nest]) -> List<Point> {
  corners = nests.flat_map(corners_of).sorted_by(it => (it.x, it.y))
  one_side(corners) + one_side(corners.reversed())
}

fn corners_of(nest: Nest) -> List<Point> {
  (left, right) = (F64(nest.start) * unit_size + 1.0, F64(nest.end()) * unit_size - 1.0)
  (top, bottom) = (floor_of(nest.row) - 31.0, floor_of(nest.row) + 15.0)
  [point(left, top), point(right, top), point(left, bottom), point(right, bottom)]
}

// Goes from the first corner toward the last, and leaves out any that would make a dent.
fn one_side(corners: [Point]) -> List<Point> {
  var side = List<Point>()
  for next in corners {
    while side is [.., a, b] and (b.x - a.x) * (next.y - a.y) <= (b.y - a.y) * (next.x - a.x) {
      _ = side.pop()
    }

    side.push(next)
  }

  _ = side.pop()
  side
}

pub fn paint_border(pen: Pen, district: District) {
  pen.begin_path()
  trace_line(pen, district.border)
  pen.close_path()
  pen.fill_style = district.color.css
  pen.global_alpha = if district.is_highlighted { 0.26 } else { 0.12 }
  pen.fill()
  pen.global_alpha = 1
  if district.is_highlighted { stroke_outlined(pen, "#fff", 8.0) }
  stroke_outlined(pen, district.color.css, if district.is_highlighted { 2.4 } else { 1.6 })
}

data Label { center: Point, size: Point }

fn Label.overlaps(self, other: Label) -> Bool {
  (apart, reach) = (@center - other.center, (@size + other.size) / 2.0)
  apart.x.abs() < reach.x and apart.y.abs() < reach.y
}

// A label goes under its district, or over it if an earlier label is in the way, or else nowhere.
fn place_labels(districts: [District], sizes: [Point]) -> List<Label?> {
  var labels = List<Label?>()
  for i, district in districts {
    choices = [1.0, -1.0].filter_map(down => label_beside(district.border, sizes[i], down))
    labels.push(choices.first_where(it => not labels.any(other => other?.overlaps(it) else false)))
  }

  labels
}

// `down` is 1 for the border's lowest edge, and -1 for its highest.
fn label_beside(border: [Point], size: Point, down: F64) -> Label? {
  y = (try border.max_by(it => it.y * down)).y
  edge = border.filter(it => it.y == y)
  middle = edge.sum(it => it.x) / F64(edge.size)
  half = size / 2.0
  center = point(max(min(middle, scene_width - half.x), half.x), max(y + down * half.y, half.y))
  Label { center, size }
}

// The districts come largest first. The writing stays legible at any `scale` of the scene, so
// zooming in makes room for more labels.
pub fn paint_labels(pen: Pen, districts: [District], scale: F64) {
  em = (13.0 * scale).clamp(10.0, 15.0) / scale
  pen.save()
  pen.font = "600 {em}px system-ui, sans-serif"
  pen.text_align = :center
  pen.text_baseline = :middle
  sizes = districts.map(it => point(pen.measure_text(it.name).width + em, 1.5 * em))
  for i, placed in place_labels(districts, sizes) {
    label = placed else continue
    corner = label.center - label.size / 2.0
    pen.begin_path()
    pen.round_rect(corner.x, corner.y, label.size.x, label.size.y, 0.4 * em)
    pen.fill_style = if districts[i].is_highlighted { highlight } else { "#f8f3e8" }
    pen.fill()
    stroke_outlined(pen, districts[i].color.css, em / 7.0)
    pen.fill_style = "#2b2a2e"
    pen.fill_text(districts[i].name, label.center.x, label.center.y)
  }

  pen.restore()
}
