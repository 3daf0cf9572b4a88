// Which pair is being followed, and which page of the journal is open.
import ./game
import ./game/bookmark { Bookmark }
import ./game/saving
import ./journal/tree_scrolling
import ./rules/colony { Resident }
import ./scene/geometry { Point, body_of }

pub table Section | label: Str {
  diary           | "Diary"
  families        | "Families"
  challenges      | "Challenges"
}

pub var section = Section.diary

var chosen_pair: Bookmark? = none

live followed_id = @chosen_pair?.number_in(game.colony)

pub live followed = if @followed_id is some(id) {
  copy game.colony.book.pairs.get(id)
} else {
  none
}

// The pair that's followed, while the year that's shown is before its arrival.
pub live awaited = if @followed is none and @followed_id is some(id) {
  copy saving.present.book.pairs.get(id)
} else {
  none
}

pub fn turn_to(wanted: Section) { @section = wanted }

pub fn follow(id: Int) {
  @chosen_pair = Bookmark(game.colony, id)
  @section = :families
  tree_scrolling.resume()
}

pub fn stop_following() { @chosen_pair = none }

// Birds are small, so anywhere within about half a tile of one will do.
pub fn resident_at(at: Point) -> Resident? {
  nearest = try game.residents.min_by(it => distance_to(it, at))
  if distance_to(nearest, at) <= 24.0 { nearest } else { none }
}

fn distance_to(resident: Resident, at: Point) -> F64 { (body_of(resident.nest) - at).length() }
