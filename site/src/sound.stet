// The birds' voices and the surf, made from oscillators and noise.
import browser
import math { tau }
import random
import ./rules/nests { Nest, Species, units_across }

// A note slides from one pitch to another, in hertz. Its times are in seconds into the call.
data Note { start: F64, length: F64, from: F64, to: F64 }

// A voice is a buzz that's heard through a throat, which passes the pitches around `throat`.
// `rasp` is how many times a second it wavers.
data Voice { throat: F64, rasp: F64, loudness: F64, notes: List<Note> }

fn note(start: F64, length: F64, from: F64, to: F64) -> Note { Note { start, length, from, to } }

fn voice_of(species: Species) -> Voice {
  match species {
    :guillemot => Voice {
      throat: 950.0,
      rasp: 34.0,
      loudness: 0.1,
      notes: [note(0.0, 0.7, 290.0, 215.0)],
    }
    :kittiwake => Voice {
      throat: 2100.0,
      rasp: 55.0,
      loudness: 0.07,
      notes: [
        note(0.0, 0.08, 760.0, 880.0), note(0.12, 0.08, 820.0, 700.0),
        note(0.25, 0.38, 680.0, 1040.0),
      ],
    }
    :puffin => Voice {
      throat: 480.0,
      rasp: 22.0,
      loudness: 0.13,
      notes: [note(0.0, 0.45, 105.0, 150.0), note(0.5, 0.6, 145.0, 95.0)],
    }
  }
}

// A browser allows sound only after a click, so this is made when the sound is turned on.
var audio: AudioContext? = none

pub live is_on = @audio is not none

pub fn toggle() {
  if @audio.take() is some(context) {
    shut(context)
  } else if window.supports("AudioContext") {
    context = AudioContext()
    start_surf(context)
    @audio = context
  }
}

action shut(context: AudioContext) {
  overlap if running

  await context.close()
}

// Noise with its hiss taken off, which swells and falls once in each loop.
fn start_surf(context: AudioContext) {
  rate = 8000
  length = 7 * rate
  buffer = context.create_buffer(1, length, rate)
  var rng = random.new(1)
  samples = List.filled_by(length, i => {
    swell = 0.6 - 0.4 * (F64(i) / F64(length) * tau).cos()
    F32((rng.float() - 0.5) * 0.16 * swell)
  })

  buffer.copy_to_channel(Float32Array(samples), 0)

  surf = AudioBufferSourceNode(context, buffer: buffer, loop_value: true)
  muffle = BiquadFilterNode(context, type: :lowpass, frequency: 700.0)
  surf.connect(muffle)
  muffle.connect(context.destination)
  surf.start()
}

// The call comes from the side of the stack that the nest is on.
pub fn call_from(nest: Nest) {
  context = @audio else return
  voice = voice_of(nest.species)
  throat = BiquadFilterNode(context, type: :bandpass, frequency: voice.throat)
  side = StereoPannerNode(context, pan: F64(nest.start) / F64(units_across) * 1.6 - 0.8)
  throat.connect(side)
  side.connect(context.destination)

  // No two birds have quite the same pitch.
  pitch = 0.88 + F64(Random.below(25)) / 100.0
  for it in voice.notes {
    sing(context, throat, voice, Note { ..it, from: it.from * pitch, to: it.to * pitch })
  }
}

fn sing(context: AudioContext, throat: BiquadFilterNode, voice: Voice, sung: Note) {
  start = context.current_time + sung.start
  end = start + sung.length
  buzz = OscillatorNode(context, type: :sawtooth)
  buzz.frequency.set_value_at_time(sung.from, start)
  buzz.frequency.exponential_ramp_to_value_at_time(sung.to, end)

  waver = OscillatorNode(context, frequency: voice.rasp)
  depth = GainNode(context, gain: sung.from * 0.09)
  waver.connect(depth)
  depth.connect(buzz.frequency)

  volume = GainNode(context, gain: 0.0)
  volume.gain.set_value_at_time(0.0, start)
  volume.gain.linear_ramp_to_value_at_time(voice.loudness, start + sung.length * 0.3)
  volume.gain.linear_ramp_to_value_at_time(0.0, end)
  buzz.connect(volume)
  volume.connect(throat)
  for source in [buzz, waver] {
    source.start(start)
    source.stop(end)
  }
}
