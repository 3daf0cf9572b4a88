// The page's state: one cliff, the colony that lives on it, and the year that's shown.
import storage
import extra/undo { History }
import widgets/toasts
import ./rules/approach { Airways }
import ./rules/cliff { Cliff, Place }
import ./rules/colony { Colony }
import ./rules/neighborhoods { find_neighborhoods, neighbors_of }
import ./rules/saves { read_colony }
import ./rules/stacks { Stack }
import ./rules/stroke { Stroke }
import ./tools { Tool }

const year_length = 9s

// The colony for a first visit, or for a page that opens on a save that can't be read. A page
// that's already open keeps the colony that it has.
var stand_in = if Storage.get(:local, "colony") is none { opening_colony() } else { empty_colony() }

// Any colony is valid on any cliff, so the two can be saved apart, and a stroke writes only the
// cliff.
live saved_cliff = storage.slot("cliff", Stack.arch.cliff(), on.outside_change: forget_edits())
live saved_colony = storage.slot("colony", @stand_in, from_text: read_colony)

live built = @saved_cliff.value
pub live present = @saved_colony.value

pub var are_years_passing = false
var held_tool = Tool.ledge
var stroke: Stroke? = none
var history = History<Cliff>.new(200)

// The year that's being looked back at, with the seed of the colony whose year it is.
var looked_at: (u32, Int)? = none

live past = if @looked_at is some((seed, year)) and seed == @present.seed {
  @present.look_back(year)
} else {
  none
}

pub live is_looking_back = @past is not none
pub live tool = if @is_looking_back { Tool.watch } else { @held_tool }

// These are all of the year that's shown.
pub live colony = @past?.colony else @present
pub live cliff = @past?.cliff else @stroke?.cliff else @built
pub live airways = Airways(@cliff)
pub live residents = @colony.residents(@airways)
pub live neighborhoods = find_neighborhoods(neighbors_of(@colony.book, @residents))

pub live is_building = @stroke is not none
pub live can_undo = not @is_looking_back and @history.can_undo()
pub live can_redo = not @is_looking_back and @history.can_redo()

// A first visit finds the birds already settled in, with room left to grow.
fn opening_colony() -> Colony {
  var settled = Colony(7)
  arch = Airways(Stack.arch.cliff())
  for _ in 0..8 { settled.next_spring(arch) }

  settled
}

fn empty_colony() -> Colony { Colony(u32(Random.below(1_000_000_000))) }

// A slot is written only when its own value changes. So one that couldn't be saved is tried again
// at any change, or the next visit would find the birds on an older cliff. Unlike `set`, `change`
// won't erase what another tab has saved meanwhile.
task retry_failed_saves {
  restart on @built, @present

  if @saved_cliff.has_failed {
    @saved_cliff.change(_ => {})
  }

  if @saved_colony.has_failed {
    @saved_colony.change(_ => {})
  }
}

const carries_on = "this tab carries on with the one that it had"

task report_unreadable_cliff {
  run while @saved_cliff.is_unreadable

  replaced = "this is the Great Arch, and a spring would move your birds onto it"
  report_unreadable("cliff", if @saved_cliff.found is none { replaced } else { carries_on })
}

task report_unreadable_colony {
  run while @saved_colony.is_unreadable

  replaced = "a new one begins on the same cliff"
  report_unreadable("colony", if @present.year == 0 { replaced } else { carries_on })
}

// The years stop, since a spring can't be taken back. The notice stays until it's dismissed.
fn report_unreadable(what: Str, consequence: Str) {
  @are_years_passing = false
  toasts.show(
    "Your saved {what} couldn't be read, so {consequence}. The old save is kept in this browser.",
    kind: :error,
    duration: 0s,
  )
}

pub fn take_up(chosen: Tool) {
  if @is_looking_back { return }
  finish_stroke()
  @held_tool = chosen
}

// The tile that the tool is on, if the pointer is on this one.
pub fn aim(pointed: Place) -> Place { @stroke?.aim(pointed) else pointed }

pub fn target(pointed: Place) -> Place? {
  if @is_building { none } else { @cliff.target(pointed, try @tool.lays) }
}

pub fn begin_stroke(place: Place, in_view: [Place]) {
  finish_stroke()
  @stroke = Stroke(@built, @tool.lays else return, place, in_view)
}

pub fn extend_stroke(place: Place, in_view: [Place]) {
  if edit @stroke is some(stroke) { stroke.extend(place, in_view) }
}

pub fn finish_stroke() {
  finished = @stroke.take() else return
  if finished.cliff == @built { return }
  @history.record(@built)
  @saved_cliff.set(finished.cliff)
}

pub fn abandon_stroke() { @stroke = none }

// Undo is for the cliff alone. The years can't be taken back.
pub fn undo() {
  if @is_looking_back { return }
  finish_stroke()
  var earlier = copy @built
  if @history.undo(edit earlier) { @saved_cliff.set(earlier) }
}

pub fn redo() {
  if @is_looking_back { return }
  finish_stroke()
  var later = copy @built
  if @history.redo(edit later) { @saved_cliff.set(later) }
}

// These belong to a cliff that has been replaced, here or in another tab.
fn forget_edits() {
  abandon_stroke()
  @history.clear()
}

// The newest save may be a new stack that this tab hasn't yet heard of, and the spring wasn't asked
// of that one. The seed tells one stack's colony from another's.
pub fn next_spring() {
  if @is_looking_back { return }
  finish_stroke()
  (current, seed) = (copy @airways, @present.seed)
  @saved_colony.change(it => if it.seed == seed { it.next_spring(current) })
}

pub fn toggle_years() {
  if @is_looking_back { return }
  @are_years_passing = not @are_years_passing
  if @are_years_passing { next_spring() }
}

// Whichever tab started it, nobody has asked for years on a new stack.
task stop_the_years {
  restart on @present.seed

  @are_years_passing = false
}

task pass_the_year {
  run while @are_years_passing
  restart on @present.year

  await sleep(year_length)

  // The spring waits for a stroke to end. It also waits for a frame, which a hidden tab doesn't
  // get.
  loop {
    _ = await Window.next_frame()
    if not @is_building { break }
  }

  next_spring()
}

pub fn look_back(year: Int) {
  finish_stroke()
  @are_years_passing = false
  @looked_at = (@present.seed, year)
}

pub fn back_to_now() { @looked_at = none }

// The page is at Now as soon as its year has gone. This keeps it there, whatever is saved later.
task forget_lost_year {
  run while @looked_at is not none and not @is_looking_back

  back_to_now()
}

pub fn start_over(stack: Stack) {
  forget_edits()
  @saved_cliff.set(stack.cliff())
  @saved_colony.set(empty_colony())
}
