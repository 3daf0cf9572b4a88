// Passing the years, one at a time or by themselves.
import ../game
import ./building
import ./looking_back
import ./saving

const year_length = 9s

pub var are_years_passing = false

pub fn next_spring() {
  if looking_back.is_active { return }
  building.finish_stroke()
  saving.save_next_spring(game.airways)
}

pub fn toggle_years() {
  if looking_back.is_active { return }
  @are_years_passing = not @are_years_passing
  if @are_years_passing { next_spring() }
}

pub fn stop_the_years() { @are_years_passing = false }

// Whichever tab started it, nobody has asked for years on a new stack.
task stop_at_a_new_stack {
  restart on saving.present.seed

  stop_the_years()
}

task pass_the_year {
  run while @are_years_passing
  restart on saving.present.year

  await sleep(year_length)

  // The spring waits for a stroke to end. It also waits for a frame, which a hidden tab doesn't
  // get.
  loop {
    _ = await Window.next_frame()
    if not building.is_mid_stroke { break }
  }

  next_spring()
}
