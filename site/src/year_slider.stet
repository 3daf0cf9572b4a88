// The slider that goes through the diary's years, and the sign that a past one is showing.
import ./game
import ./game/looking_back
import ./game/saving
import ./journal/tree_scrolling
import ./stray_presses

// With no year, it slides to Now.
fn slide_to(year: Int?) {
  tree_scrolling.pause()
  if year is some(past) { looking_back.go_to(past) } else { looking_back.back_to_now() }
}

pub view YearSlider() {
  // Now is one step past the latest spring.
  live now = saving.present.year + 1
  live first = saving.present.first_kept_year()
  live chosen = if looking_back.is_active { game.colony.year } else { @now }

  <div class="look-back">
    <label for="look-back">"Look back"</label>
    <input
      id="look-back"
      type="range"
      min={@first}
      max={@now}
      value={@chosen}
      aria-valuetext={if looking_back.is_active { "Year {game.colony.year}" } else { "Now" }}
      disabled={@first == @now}
      on.touchstart={stray_presses.touch_slider(event)}
      on.input={slide_to(if value < @now { value } else { none })}
    />
    <span aria-hidden="true">"Now"</span>
  </div>
}

pub view PastSign() {
  if looking_back.is_active {
    <div class="past-sign">
      <strong>"Looking back at year {game.colony.year}"</strong>
      <button
        class="primary"
        on.click={
          slide_to(none)
          Window.focus("look-back")
        }
      >
        "Back to now"
      </button>
    </div>
  }
}
