// Which past year is being looked back at, if any is.
import ./bookmark { Bookmark }
import ./building
import ./calendar
import ./saving

var chosen_year: Bookmark? = none

pub live past = if @chosen_year?.number_in(saving.present) is some(year) {
  saving.present.look_back(year)
} else {
  none
}

pub live is_active = @past is not none

pub fn go_to(year: Int) {
  building.finish_stroke()
  calendar.stop_the_years()
  @chosen_year = Bookmark(saving.present, year)
}

pub fn back_to_now() { @chosen_year = none }

// The page is at Now as soon as its year has gone. This keeps it there, whatever is saved later.
task forget_lost_year {
  run while @chosen_year is not none and not @is_active

  back_to_now()
}
