// The colony's noise: who calls and when, and the calls written in the air.
import browser
import ../rules/nests { Nest, Species }
import ./flock { Flock }
import ./geometry { foot_of, jitter, noise, point }
import ./pen { Pen }

const seconds_shown = 1.6

// Any more writing than this would hide the birds.
const most_shown = 3

table cries(species: Species) -> [Str; 2] {
  :guillemot => ["arrrr!", "murr-urr"]
  :kittiwake => ["kitti-waake!", "waake!"]
  :puffin    => ["orrr…", "aa-aa-ah"]
}

data Call { nest: Nest, number: Int, at: F64 }

pub type Chorus { shown: List<Call>, count: Int, last_at: F64 }

pub fn Chorus.new() -> Chorus { Chorus { shown: [], count: 0, last_at: 0.0 } }

// Returns the nest of the bird that calls now, if one does. A bigger colony calls more often.
pub fn Chorus.advance(edit self, flock: Flock, now: F64) -> Nest? {
  if flock.birds.is_empty() { return none }
  pause = max(18.0 / F64(flock.birds.size + 4), 0.12) * (0.3 + 1.4 * noise(@count % 1000))
  if now < @last_at + pause { return none }

  @count += 1
  @last_at = now
  choice = noise(@count % 1000, 1) * F64(flock.birds.size)
  bird = flock.birds[choice.to_int_clamped(0, flock.birds.size - 1)]
  if now < bird.lands_at { return none }

  @shown.retain(call => now < call.at + seconds_shown)
  nest = bird.resident.nest
  has_space = @shown.all(call => (foot_of(call.nest) - foot_of(nest)).length() > 90.0)
  if has_space and @shown.size < most_shown {
    @shown.push(Call { nest, number: @count % 1000, at: now })
  }

  nest
}

pub fn Chorus.hush(edit self) { @shown.clear() }

pub fn Chorus.paint(self, pen: Pen, time: F64) {
  for call in @shown {
    progress = (time - call.at) / seconds_shown
    if progress >= 1.0 { continue }
    at = foot_of(call.nest) - point(0.0, 33.0 + 12.0 * progress)
    cry = cries(call.nest.species)[call.number % 2]
    pen.save()
    pen.translate(at.x, at.y)
    pen.rotate(0.18 * jitter(call.number, 2))
    pen.global_alpha = min(min(progress * 8.0, (1.0 - progress) * 3.0), 1.0)
    pen.font = "italic 600 14px Georgia, serif"
    pen.text_align = :center
    pen.line_width = 3
    pen.stroke_style = "rgb(36 40 52 / 0.7)"
    pen.stroke_text(cry, 0, 0)
    pen.fill_style = "#fffdf4"
    pen.fill_text(cry, 0, 0)
    pen.restore()
  }
}
