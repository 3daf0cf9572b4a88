// Marks that help with building, which are painted over the scene.
import browser
import ../rules/cliff { Place }
import ../rules/nests { Nest }
import ../rules/perches { Perch }
import ./geometry { Point, center_of, floor_of, left_of, point, tile_size, unit_size }
import ./highlight { highlight }
import ./kinship { paint_halo }
import ./pen { Pen, fill_oval, stroke_line }
import ./route { Route }

pub data Guides {
  cursor: Place?,
  // The tile that a press would change. It's below the cursor if the tile would drop.
  target: Place?,
  spotted: Nest?,
  perch: Perch?,
  approach: Route?,
  walled_in: List<Perch>,
}

pub fn paint_guides(pen: Pen, guides: Guides) {
  for perch in guides.walled_in { paint_no_entry(pen, perch) }

  if guides.perch is some(perch) { paint_units(pen, perch) }
  if guides.approach is some(route) { paint_dots(pen, highlight, route.points) }
  if guides.spotted is some(nest) { paint_halo(pen, "#fff", nest) }
  if guides.cursor is some(cursor) { paint_cursor(pen, cursor, guides.target) }
}

fn paint_no_entry(pen: Pen, perch: Perch) {
  middle = point((left_of(perch.from) + left_of(perch.to)) / 2.0, floor_of(perch.row) - 15.0)
  fill_oval(pen, "#fff", middle, 9.5, 9.5)
  fill_oval(pen, "#d23f2e", middle, 8.0, 8.0)
  stroke_line(pen, "#fff", 2.6, [middle - point(4.0, 0.0), middle + point(4.0, 0.0)])
}

// A dash for each unit of the perch.
fn paint_units(pen: Pen, perch: Perch) {
  for unit in perch.first_unit()..perch.end_unit() {
    left = point(F64(unit) * unit_size + 3.0, floor_of(perch.row) + 4.0)
    dash = [left, left + point(unit_size - 6.0, 0.0)]
    stroke_line(pen, "#4a3520", 5.5, dash)
    stroke_line(pen, highlight, 3.0, dash)
  }
}

fn paint_dots(pen: Pen, color: Str, points: [Point]) {
  pen.set_line_dash([0.1, 9.0])
  stroke_line(pen, "rgb(40 30 20 / 0.5)", 5.0, points)
  stroke_line(pen, color, 3.2, points)
  pen.set_line_dash(List<F64>())
}

fn paint_cursor(pen: Pen, cursor: Place, target: Place?) {
  if not cursor.is_inside() { return }
  paint_grid_near(pen, cursor)
  trace_tile(pen, cursor)
  pen.stroke_style = "rgb(255 255 255 / 0.9)"
  pen.line_width = 1.5
  pen.stroke()

  changed = target else return
  trace_tile(pen, changed)
  pen.fill_style = "rgb(255 255 255 / 0.4)"
  pen.fill()
  if changed != cursor {
    paint_dots(pen, "#fff", [center_of(cursor), center_of(changed)])
  }
}

fn trace_tile(pen: Pen, place: Place) {
  corner = center_of(place) - point(tile_size, tile_size) / 2.0
  pen.begin_path()
  pen.round_rect(corner.x, corner.y, tile_size, tile_size, 5)
}

// The grid shows as dots that fade away from the cursor.
fn paint_grid_near(pen: Pen, cursor: Place) {
  for across in -3..=4 {
    for down in -3..=4 {
      offset = point(F64(across) - 0.5, F64(down) - 0.5)
      pen.global_alpha = max(0.9 - offset.length() / 4.0, 0.0)
      fill_oval(pen, "#fff", center_of(cursor) + offset * tile_size, 1.4, 1.4)
    }
  }

  pen.global_alpha = 1
}
