// Marks that help with building, which are painted over the scene.
import browser
import ../rules/cliff { Place }
import ./geometry { center_of, point, tile_size }
import ./pen { Pen, fill_oval, stroke_line }

// `target` is the tile that a press would change. It's below the cursor if the tile would drop.
pub data Guides { cursor: Place? = none, target: Place? = none }

pub fn paint_guides(pen: Pen, guides: Guides) {
  cursor = guides.cursor else return
  if not cursor.is_inside() { return }
  paint_grid_near(pen, cursor)
  trace_tile(pen, cursor)
  pen.stroke_style = "rgb(255 255 255 / 0.9)"
  pen.line_width = 1.5
  pen.stroke()

  target = guides.target else return
  trace_tile(pen, target)
  pen.fill_style = "rgb(255 255 255 / 0.4)"
  pen.fill()
  pen.set_line_dash([2, 6])
  stroke_line(pen, "#fff", 2.0, [center_of(cursor), center_of(target)])
  pen.set_line_dash(List<F64>())
}

fn trace_tile(pen: Pen, place: Place) {
  corner = center_of(place) - point(tile_size, tile_size) / 2.0
  pen.begin_path()
  pen.round_rect(corner.x, corner.y, tile_size, tile_size, 5)
}

// The grid shows as dots that fade away from the cursor.
fn paint_grid_near(pen: Pen, cursor: Place) {
  for across in -3..=4 {
    for down in -3..=4 {
      offset = point(F64(across) - 0.5, F64(down) - 0.5)
      pen.global_alpha = max(0.9 - offset.length() / 4.0, 0.0)
      fill_oval(pen, "#fff", center_of(cursor) + offset * tile_size, 1.4, 1.4)
    }
  }

  pen.global_alpha = 1
}
