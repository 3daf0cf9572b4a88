// Marks on the cliff that show who is related to whom.
import browser
import math { tau }
import ../rules/family_colors { FamilyColor }
import ../rules/nests { Nest }
import ./districts { District, paint_border, paint_labels }
import ./geometry { Point, body_of, foot_of, point, unit_size }
import ./highlight { highlight }
import ./pen { Pen, stroke_outlined, stroke_ring }

// A bar under a nest, in its family's color.
pub data Band { nest: Nest, color: FamilyColor }

// `relatives` has the nests of the followed pair's parents and offspring.
pub data Kinship {
  bands: List<Band> = [],
  districts: List<District> = [],
  followed: Nest? = none,
  relatives: List<Nest> = [],
}

pub fn paint_kinship(pen: Pen, kinship: Kinship, scale: F64) {
  for district in kinship.districts.sorted_by(it => it.is_highlighted) {
    paint_border(pen, district)
  }

  for band in kinship.bands { paint_band(pen, band) }

  paint_labels(pen, kinship.districts, scale)
  nest = kinship.followed else return
  for relative in kinship.relatives { paint_tie(pen, head_of(nest), head_of(relative)) }

  paint_halo(pen, highlight, nest)
}

// An oval that's narrow enough to pick one guillemot out of a crowd.
pub fn paint_halo(pen: Pen, color: Str, nest: Nest) {
  body = body_of(nest)
  pen.begin_path()
  pen.ellipse(body.x, body.y, 4.0 + F64(nest.species.nest_units) * unit_size / 2.0, 18, 0, 0, tau)
  stroke_outlined(pen, color, 2.4)
}

fn head_of(nest: Nest) -> Point { foot_of(nest) - point(0.0, 29.0) }

fn paint_band(pen: Pen, band: Band) {
  width = F64(band.nest.species.nest_units) * unit_size
  corner = foot_of(band.nest) + point(-width / 2.0, 2.5)
  pen.fill_style = "#2b2420"
  pen.fill_rect(corner.x, corner.y, width, 10)
  pen.fill_style = band.color.css
  pen.fill_rect(corner.x + 0.7, corner.y + 1.0, width - 1.4, 8)
}

fn paint_tie(pen: Pen, from: Point, to: Point) {
  top = from.toward(to, 0.5) - point(0.0, 16.0 + 0.3 * (to - from).length())
  pen.begin_path()
  pen.move_to(from.x, from.y)
  pen.quadratic_curve_to(top.x, top.y, to.x, to.y)
  stroke_outlined(pen, highlight, 1.8)
  stroke_ring(pen, highlight, 3.0, to, 1.5)
}
