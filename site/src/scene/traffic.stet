// Paints the flock: the birds at their nests, in the air and on the water.
import browser
import math { tau }
import ../rules/nests { Species }
import ./birds { Pose, Stencils, paint_sitter }
import ./figures { standing }
import ./flock { Bird, Flock, flight_in, flight_out }
import ./geometry { body_of, jitter, noise, point, scene_width, sea_level }
import ./highlight { faded_highlight }
import ./pen { Pen, fill_oval, stroke_ring }

// More birds than this in the air or in a raft would hide the cliff.
const most_wheeling = 16
const most_in_a_raft = 14

const seconds_to_hatch = 2.0

pub fn paint_nests(pen: Pen, stencils: Stencils, flock: Flock, time: F64) {
  for leaver in flock.leavers {
    if time < leaver.leaves_at {
      paint_sitter(pen, stencils, leaver.bird.resident, false, time)
    }
  }

  for bird in flock.birds {
    settled_for = time - bird.lands_at
    if settled_for < 0.0 { continue }
    paint_sitter(pen, stencils, bird.resident, settled_for > seconds_to_hatch, time)
    if bird.resident.is_newcomer and settled_for < 1.0 {
      ring = body_of(bird.resident.nest)
      stroke_ring(pen, faded_highlight(1.0 - settled_for), 2.5, ring, 10.0 + 16.0 * settled_for)
    }
  }
}

pub fn paint_flights(pen: Pen, stencils: Stencils, flock: Flock, time: F64) {
  for leaver in flock.leavers {
    paint_on_route(pen, stencils, leaver.bird, (time - leaver.leaves_at) / flight_out, false, time)
  }

  for i, bird in flock.birds {
    paint_on_route(pen, stencils, bird, 1.0 + (time - bird.lands_at) / flight_in, true, time)
    paint_mate(pen, stencils, bird, time)
    if i % 6 == 0 and i / 6 < most_wheeling { paint_wheeler(pen, stencils, bird, time) }
  }
}

// One of each pair is away fishing, and calls in now and then.
fn paint_mate(pen: Pen, stencils: Stencils, bird: Bird, time: F64) {
  round_trip = 40.0 + 50.0 * noise(bird.resident.id, 9)
  since = time - bird.lands_at - round_trip * noise(bird.resident.id, 10)
  if since < 0.0 { return }
  visit = since.floor_mod(round_trip)
  paint_on_route(pen, stencils, bird, visit / 3.5, true, time)
  paint_on_route(pen, stencils, bird, (visit - 5.0) / 3.0, false, time)
}

// `progress` runs from 0 to 1 over the flight. A bird is slowest near its perch.
fn paint_on_route(
  pen: Pen,
  stencils: Stencils,
  bird: Bird,
  progress: F64,
  is_inbound: Bool,
  time: F64,
) {
  if not (0.0 <= progress < 1.0) { return }
  out = if is_inbound { 1.0 - progress } else { progress }
  share = 1.0 - out * out
  inward = bird.route.at(share + 0.02) - bird.route.at(share - 0.02)
  pen.global_alpha = min(share * 8.0, 1.0)
  stencils.paint_flier(
    pen,
    bird.resident.nest.species,
    bird.route.at(share),
    if is_inbound { inward } else { inward * -1.0 },
    time + F64(bird.resident.id),
  )
  pen.global_alpha = 1
}

// A bigger colony has more birds circling it.
fn paint_wheeler(pen: Pen, stencils: Stencils, bird: Bird, time: F64) {
  id = bird.resident.id
  if time < bird.lands_at { return }
  middle = point(scene_width * (0.2 + 0.6 * noise(id, 11)), 90.0 + 380.0 * noise(id, 12))
  (across, down) = (260.0 + 260.0 * noise(id, 13), 50.0 * jitter(id, 14))
  angle = (time * 90.0 / across + tau * noise(id, 15)).floor_mod(tau)
  at = middle + point(across * angle.cos(), down * angle.sin())
  heading = point(-across * angle.sin(), down * angle.cos())
  pen.global_alpha = min(time - bird.lands_at, 1.0)
  stencils.paint_flier(pen, bird.resident.nest.species, at, heading, time + F64(id))
  pen.global_alpha = 1
}

// Pairs that have no site sit on the water, each species in its own raft.
pub fn paint_raft(pen: Pen, stencils: Stencils, species: Species, pairs: Int, time: F64) {
  kind = Int(species)
  middle = scene_width * (0.2 + 0.3 * F64(kind))
  for i in 0..min(pairs, most_in_a_raft) {
    side = if i % 2 == 0 { 1.0 } else { -1.0 }
    x = middle + side * F64(i) * 9.5 + 5.0 * (time * 0.3 + F64(i)).sin()
    at = point(x, sea_level + 21.0 + 6.0 * jitter(i, kind) + 1.5 * (time * 1.6 + x / 30.0).sin())
    fill_oval(pen, "rgb(255 255 255 / 0.3)", at, 13.0, 2.2)
    pen.save()
    pen.begin_path()
    pen.rect(at.x - 20.0, at.y - 30.0, 40, 30)
    pen.clip()
    draft = if species == :kittiwake { 3.0 } else { 8.0 }
    stencils.paint(pen, standing(species), Pose {
      at: at + point(0.0, draft),
      facing: jitter(i, kind, 1).sign(),
      size: 0.9,
    })

    pen.restore()
  }
}
