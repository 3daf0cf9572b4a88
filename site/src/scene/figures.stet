// The drawings of birds, as SVG paths, which the canvas and the journal both use. Each faces right.
// One that stands has its feet at the origin, and one that flies has its shoulder there.
import ../rules/nests { Species }

pub data Patch { color: Literal, path: Literal }

pub table Figure   | patches: [Patch] {
  guillemot        | guillemot
  kittiwake        | kittiwake
  puffin           | puffin
  chick            | chick
  seaweed_nest     | seaweed_nest
  flying_guillemot | flying_guillemot
  flying_kittiwake | flying_kittiwake
  flying_puffin    | flying_puffin
  auk_wing         | auk_wing
  gull_wing        | gull_wing
}

pub table standing(species: Species) -> Figure {
  :guillemot => :guillemot
  :kittiwake => :kittiwake
  :puffin    => :puffin
}

// A body and its wing.
pub table flying(species: Species) -> (Figure, Figure) {
  :guillemot => (:flying_guillemot, :auk_wing)
  :kittiwake => (:flying_kittiwake, :gull_wing)
  :puffin    => (:flying_puffin, :auk_wing)
}

const brown = "#2f2422"
const black = "#1c1c22"
const white = "#fdfbf4"
const gray = "#a3b1bd"
const orange = "#f0622a"
const yellow = "#e9c733"

fn patch(color: Literal, path: Literal) -> Patch { Patch { color, path } }

const guillemot = [
  patch(
    brown,
    "M-8 .5C-6-7-5-14-2.5-18C-3.2-22-2-26 1-26Q3.4-26 4.6-24.4L10-23.8L4.4-22Q3-20.5 3.8-17.5C6.5-12 6-4 2.5-1L5.5 .5Z",
  ),
  patch(white, "M3.8-17.5C7-12 6.4-3 2.5-.8L-3.5-.8C-.2-4 0-11 .2-15.5Q2-18 3.8-17.5Z"),
  patch(white, "M-5-7.4L-.8-6v.9L-5.2-6.5ZM2.6-24.2a.6 .6 0 1 0 0 .1L-.8-23.2L1.6-23.7Z"),
]

const kittiwake = [
  patch(
    white,
    "M-13-6C-8-10-3-11 1.5-11.5C1-16 3-19 6-19C8.6-19 10-17 10-15C9-12 10.5-10 10-7C9-2 4 0-1 0C-5 0-8-3-13-6Z",
  ),
  patch(gray, "M-12-8.5C-6-12 1-12.5 4.5-9C5-5 0-3-4-4Q-8-5-12-8.5Z"),
  patch(black, "M-17.5-9.5L-9.6-9.8L-8.4-5.8ZM7.8-16a.8 .8 0 1 0 0 .1Z"),
  patch(yellow, "M9.6-16.4Q13-16.2 14-14.4L9.8-14.2Z"),
]

const puffin = [
  patch(orange, "M-2-3h1.4v2L2 .5h-4.4ZM1.5-3h1.4v2L6.5 .5H1Z"),
  patch(black, "M-9-3C-7-8-6-13-3.5-16C-4.5-21-2-24 1.5-24C5-24 6.5-21 6-18L5-14.5C8-9 6-2 1-2Z"),
  patch(white, "M5.2-13.6C8.2-8 6-1.8 1-1.8L-4-2.4C-.6-5-.6-10 0-13Q3-14.4 5.2-13.6Z"),
  patch(white, "M5.4-22C2-23.4-2-22-2.2-19.4C-1.4-16.4 2.4-15.6 5.4-16.4Z"),
  patch(orange, "M5-23Q10-22 11.6-18.4Q9-15.6 5-15.8Z"),
  patch(yellow, "M5-23L6.8-22.5Q7.6-19 6.8-16L5-15.8Z"),
  patch("#5d6b7c", "M5-23L6-22.7Q6.7-19 4.8-17.6Z"),
  patch(black, "M3.4-20.2a1 1 0 1 0 0 .1Z"),
]

const chick = [
  patch("#b9b2a8", "M-4.5 0C-5.5-4-3-6-1.8-6.4C-2.4-11 3.6-11.4 3.4-7C5-5 5-2 3.6 0Z"),
  patch("#f1ece0", "M0 0C-.4-3 1-5.4 3.6-6.4C5-4.6 5-2 3.6 0Z"),
  patch(black, "M3.2-8.8L5.6-7.8L3.3-7.2ZM2.2-8.4a.55 .55 0 1 0 0 .1Z"),
]

const seaweed_nest = [
  patch("#5e5330", "M-14 1L-13-6Q0-3 13-6L14 1L10 4L8 2L3 6L0 2.5L-5 5L-8 2L-12 4.5Z"),
  patch("#94864c", "M-14.5-6.5Q0-4 14.5-6.5L12-3.6L7-4L4-2L-1-3.4L-6-1.8L-9-4Z"),
]

const flying_guillemot = [
  patch(brown, "M-12 1C-6-4 2-4 7-2.6Q10-4 12-2L16.5-1L11.5 .4C6 3-2 6-12 1Z"),
  patch(white, "M-10 1.4Q0-.6 7 1.8C2 4.8-4 5-10 1.4Z"),
]

const flying_kittiwake = [
  patch(white, "M-13-1.5C-5-2 1-4 6-2.6Q10-4 11.5-1C9 2 0 6-7 2L-13 1.5Z"),
  patch(yellow, "M11-2L14.5-.4L10.8 0Z"),
]

const flying_puffin = [
  patch(orange, "M-7 1L-13 1.4L-12 4.4Z"),
  patch(black, "M-10 0C-5-5 1-4 4-3.4C7-6 11-4 10.5 0C6 4-2 7-10 0Z"),
  patch(white, "M-8 1.4Q0 0 4.5 2.6C1 5-4 5-8 1.4ZM5-1.4Q7-4.4 10-3V.6Q6 1.4 5-1.4Z"),
  patch(orange, "M9.6-3.6Q13-3 14-.8Q12 1 9.6 1Z"),
]

const auk_wing = [patch(black, "M4 0Q4.5-8-4-15Q-5-7-3.5 0Z")]

const gull_wing = [
  patch("#c6d0d9", "M4 0L5-9Q1-16-7-21Q-3-13-3-9L-4 0Z"),
  patch(black, "M-1.6-17L-7-21L-4.4-15Z"),
]
