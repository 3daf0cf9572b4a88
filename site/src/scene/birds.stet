// Paints birds, and the marks that they leave on the rock.
import browser
import ../rules/colony { Resident }
import ../rules/nests { Nest, Species }
import ./figures { Figure, flying, standing }
import ./geometry { Point, foot_of, jitter, noise, point, unit_size }
import ./pen { Pen, fill_oval, use_gradient }

// The figures' paths, parsed once.
pub type Stencils { paths: List<List<Path2D>> }

pub fn Stencils.new() -> Stencils {
  Stencils { paths: Figure.all.map(figure => figure.patches.map(patch => Path2D(patch.path))) }
}

// `facing` is 1 for right and -1 for left, and a positive `tilt` lowers the beak.
pub data Pose { at: Point, facing: F64 = 1.0, tilt: F64 = 0.0, size: F64 = 1.0 }

fn strike(pen: Pen, pose: Pose) {
  pen.translate(pose.at.x, pose.at.y)
  pen.scale(pose.facing * pose.size, pose.size)
  pen.rotate(pose.tilt)
}

fn Stencils.fill(self, pen: Pen, figure: Figure) {
  for i, patch in figure.patches {
    pen.fill_style = patch.color
    pen.fill(@paths[Int(figure)][i])
  }
}

pub fn Stencils.paint(self, pen: Pen, figure: Figure, pose: Pose) {
  pen.save()
  strike(pen, pose)
  @fill(pen, figure)
  pen.restore()
}

// Auks whirr, and kittiwakes take slow strokes.
pub fn Stencils.paint_flier(
  self,
  pen: Pen,
  species: Species,
  at: Point,
  heading: Point,
  time: F64,
) {
  (body, wing) = flying(species)
  beat = (time * (if species == :kittiwake { 8.0 } else { 26.0 })).sin()
  tilt = heading.y.atan2(heading.x.abs()).clamp(-0.9, 0.9)
  pen.save()
  strike(pen, Pose { at, facing: if heading.x < 0.0 { -1.0 } else { 1.0 }, tilt })
  @fill(pen, body)
  pen.scale(1, 0.2 + 0.9 * beat)
  @fill(pen, wing)
  pen.restore()
}

// A bird at its nest turns round now and then, and bows to its neighbors.
pub fn paint_sitter(
  pen: Pen,
  stencils: Stencils,
  resident: Resident,
  has_hatched: Bool,
  time: F64,
) {
  (id, nest) = (resident.id, resident.nest)
  turn = (time / (5.0 + 6.0 * noise(id)) + noise(id, 1)).floor().to_int_clamped()
  facing = if noise(id, turn % 1000, 2) < 0.5 { -1.0 } else { 1.0 }
  bow = max((time * (0.8 + noise(id, 3)) + F64(id)).sin() - 0.9, 0.0) * 3.0 * jitter(id, 4).sign()
  foot = foot_of(nest)
  (adult, chick) = seats(nest.species)
  size = 0.96 + 0.12 * noise(id, 5)
  stencils.paint(pen, standing(nest.species), Pose { at: foot + adult, facing, tilt: bow, size })
  if resident.has_chick and has_hatched {
    stencils.paint(pen, :chick, Pose {
      at: foot + point(chick.x * facing, chick.y),
      facing: -facing,
      tilt: -bow,
      size: 0.95,
    })
  }

  if nest.species == :kittiwake { stencils.paint(pen, :seaweed_nest, Pose { at: foot }) }
}

// Where the adult and the chick are, from the middle of the nest, when the adult faces right.
table seats(species: Species) -> (Point, Point) {
  :guillemot => (point(0.0, 0.0), point(3.0, 1.5))
  :kittiwake => (point(0.0, -3.0), point(10.0, -3.5))
  :puffin    => (point(0.0, -1.0), point(0.0, 25.0))
}

// Puffins dig, and the others whiten the rock below them, more with each year that they stay.
pub fn paint_traces(pen: Pen, nest: Nest, years: Int) {
  foot = foot_of(nest)
  if nest.species == :puffin { return paint_burrow(pen, foot) }

  length = 14.0 + 5.0 * F64(min(years, 10))
  pen.save()
  pen.global_composite_operation = :source_atop
  use_gradient(pen, foot.y, foot.y + length, ["rgb(255 253 244 / 0.66)", "rgb(255 253 244 / 0)"])
  for streak in nest.start * 4..nest.end() * 4 {
    x = F64(streak) * unit_size / 4.0
    pen.fill_rect(x, foot.y, 1.5 + 2.5 * noise(streak), length * (0.15 + noise(streak, nest.row)))
  }

  pen.restore()
}

fn paint_burrow(pen: Pen, foot: Point) {
  fill_oval(pen, "#9a7654", foot + point(0.0, 25.0), 9.5, 3.0)
  fill_oval(pen, "#271a14", foot + point(0.0, 20.0), 7.5, 6.0)
}
