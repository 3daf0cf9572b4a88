// Paints soil, and the grass and sea pinks that grow on it.
import browser
import ../rules/cliff { Cliff, every_place }
import ../rules/perches { Perch }
import ./geometry { Point, center_of, floor_of, jitter, left_of, noise, point }
import ./pen { Pen, fill_oval, fill_shape, stroke_line }

pub fn paint_soil(pen: Pen, cliff: Cliff, soil: Path2D) {
  pen.fill_style = "#76523a"
  pen.fill(soil)
  pen.stroke_style = "#76523a"
  pen.line_width = 4
  pen.stroke(soil)
  for place in every_place().filter(it => cliff.at(it) == :turf) {
    for stone in 0..5 {
      at = center_of(place)
        + point(jitter(place.index(), stone), jitter(place.index(), stone, 1)) * 14.0
      fill_oval(pen, if stone < 2 { "#9a7654" } else { "#60402e" }, at, 2.2, 1.4)
    }
  }
}

pub fn paint_grass(pen: Pen, cap: Perch) {
  (left, right, y) = (left_of(cap.from) - 5.0, left_of(cap.to) + 5.0, floor_of(cap.row))
  blades = (cap.to - cap.from) * 9 + 2
  for blade in 0..=blades {
    root = point(left + 2.0 + (right - left - 4.0) * F64(blade) / F64(blades), y)
    paint_blade(pen, root, cap.from * 9 + blade, cap.row)
  }

  fill_shape(pen, "#4d8138", sod(cap, left, right, 11.0))
  fill_shape(pen, "#7fb24c", sod(cap, left, right, 5.0))
}

// A strip of grass with a ragged fringe that hangs about this deep.
fn sod(cap: Perch, left: F64, right: F64, depth: F64) -> List<Point> {
  y = floor_of(cap.row)
  tufts = (cap.to - cap.from) * 8 + 2
  fringe = List.filled_by(tufts + 1, i => {
    hang = if i % 2 == 0 { 1.0 + 0.5 * noise(cap.from * 8 + i, cap.row) } else { 0.7 }
    point(left + (right - left) * F64(i) / F64(tufts), y + depth * hang)
  })

  fringe + [
    point(right, y + 1.0),
    point(right - 4.0, y - 2.0),
    point(left + 4.0, y - 2.0),
    point(left, y + 1.0),
  ]
}

fn paint_blade(pen: Pen, root: Point, blade: Int, row: Int) {
  tip = root + point(1.5 + 3.0 * jitter(blade, row, 1), -5.0 - 6.0 * noise(blade, row, 2))
  stroke_line(pen, if blade % 2 == 0 { "#6aa244" } else { "#94c25c" }, 1.6, [root, tip])
  if noise(blade, row, 3) < 0.16 { fill_oval(pen, "#f08fb4", tip, 2.5, 2.2) }
}
