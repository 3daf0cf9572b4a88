// The cliff and the colony that are kept in the browser, and what happens when they can't be read
// or written.
import storage
import widgets/toasts
import ../rules/approach { Airways }
import ../rules/cliff { Cliff }
import ../rules/colony { Colony }
import ../rules/saves { read_colony }
import ../rules/stacks { Stack }
import ./building
import ./calendar

// The colony for a first visit, or for a page that opens on a save that can't be read. A page
// that's already open keeps the colony that it has.
var stand_in = if Storage.get(:local, "colony") is none { opening_colony() } else { empty_colony() }

// Any colony is valid on any cliff, so the two can be saved apart, and a stroke writes only the
// cliff.
live saved_cliff =
  storage.slot("cliff", Stack.arch.cliff(), on.outside_change: building.forget_edits())

live saved_colony = storage.slot("colony", @stand_in, from_text: read_colony)

pub live built = @saved_cliff.value
pub live present = @saved_colony.value

pub fn save_cliff(cliff: Cliff) { @saved_cliff.set(cliff) }

pub fn save_empty_colony() { @saved_colony.set(empty_colony()) }

// The newest save may be a new stack that this tab hasn't yet heard of, and the spring wasn't asked
// of that one. The seed tells one stack's colony from another's.
pub fn save_next_spring(take airways: Airways) {
  seed = @present.seed
  @saved_colony.change(it => if it.seed == seed { it.next_spring(airways) })
}

// A first visit finds the birds already settled in, with room left to grow.
fn opening_colony() -> Colony {
  var settled = Colony(7)
  arch = Airways(Stack.arch.cliff())
  for _ in 0..8 { settled.next_spring(arch) }

  settled
}

fn empty_colony() -> Colony { Colony(u32(Random.below(1_000_000_000))) }

// A slot is written only when its own value changes. So one that couldn't be saved is tried again
// at any change, or the next visit would find the birds on an older cliff. Unlike `set`, `change`
// won't erase what another tab has saved meanwhile.
task retry_failed_saves {
  restart on @built, @present

  if @saved_cliff.has_failed {
    @saved_cliff.change(_ => {})
  }

  if @saved_colony.has_failed {
    @saved_colony.change(_ => {})
  }
}

const carries_on = "this tab carries on with the one that it had"

task report_unreadable_cliff {
  run while @saved_cliff.is_unreadable

  replaced = "this is the Great Arch, and a spring would move your birds onto it"
  report_unreadable("cliff", if @saved_cliff.found is none { replaced } else { carries_on })
}

task report_unreadable_colony {
  run while @saved_colony.is_unreadable

  // A page that opened on this save has the empty stand-in, which is in year 0. An open tab keeps
  // its colony, and if that's in year 0 too, it's as good as new. Asking `found`, as for the cliff,
  // would take a first visit's unsaved birds for a new colony.
  is_new = @present.year == 0
  replaced = "a new one begins on the same cliff"
  report_unreadable("colony", if is_new { replaced } else { carries_on })
}

// The years stop, since a spring can't be taken back. The notice stays until it's dismissed.
fn report_unreadable(what: Str, consequence: Str) {
  calendar.stop_the_years()
  toasts.show(
    "Your saved {what} couldn't be read, so {consequence}. The old save is kept in this browser.",
    kind: :error,
    duration: 0s,
  )
}
