// Which pair is being followed, and which page of the journal is open.
import ./game
import ./game/bookmark { Bookmark }
import ./game/looking_back
import ./game/saving
import ./rules/colony { Resident }
import ./scene/geometry { Point, body_of }

pub table Section | label: Str {
  diary           | "Diary"
  families        | "Families"
  challenges      | "Challenges"
}

pub var section = Section.diary

var chosen_pair: Bookmark? = none

// Whether the slider has moved since that pair was picked.
pub var has_slid = false

live followed_id = @chosen_pair?.number_in(game.colony)

pub live followed = if @followed_id is some(id) {
  copy game.colony.book.pairs.get(id)
} else {
  none
}

// The pair that's followed, while the year that's shown is before its arrival.
pub live awaited = if @followed is none and @followed_id is some(id) {
  copy saving.present.book.pairs.get(id)
} else {
  none
}

pub fn turn_to(wanted: Section) { @section = wanted }

pub fn follow(id: Int) {
  @chosen_pair = Bookmark(game.colony, id)
  @section = :families
  @has_slid = false
}

// With no year, it slides to Now.
pub fn slide_to(year: Int?) {
  @has_slid = true
  if year is some(past) { looking_back.go_to(past) } else { looking_back.back_to_now() }
}

pub fn stop_following() { @chosen_pair = none }

pub fn look_at(at: Point) {
  resident = resident_at(at) else return stop_following()
  follow(resident.id)
  show_card()
}

// The card's tree scrolls the page to its own row as it's drawn, so this comes after that. A card
// may be taller than the window, and its name matters most.
action show_card() {
  restart if running

  await next_draw()
  Window.scroll_into_view("pair-card")
  Window.scroll_into_view("pair-heading")
}

// Birds are small, so anywhere within about half a tile of one will do.
pub fn resident_at(at: Point) -> Resident? {
  nearest = try game.residents.min_by(it => distance_to(it, at))
  if distance_to(nearest, at) <= 24.0 { nearest } else { none }
}

fn distance_to(resident: Resident, at: Point) -> F64 { (body_of(resident.nest) - at).length() }
