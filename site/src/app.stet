// Ledges for Seabirds: build a sea stack, and let a colony sort itself into it.
import icons { Icon }
import widgets/shortcuts
import widgets/toasts { ToastList }
import widgets/tooltips { Tooltips }
import ./commands
import ./dock { Dock }
import ./field_guide { FieldGuide }
import ./journal/journal { Journal }
import ./new_stack { NewStack }
import ./pointer
import ./postcard
import ./sound
import ./stage { Stage }
import ./stray_presses
import ./year_slider { YearSlider }

type Sheet = field_guide | new_stack

var open_sheet: Sheet? = none
var listener = shortcuts.Listener()

view Page() {
  <main class="app light" on.mount={stray_presses.listen()} on.keydown={press_key(event)}>
    <header>
      <h1>"Ledges for Seabirds"</h1>
      <button class="ghost" aria-pressed={sound.is_on} on.click={sound.toggle()}>
        <Icon name={if sound.is_on { icons.volume_2 } else { icons.volume_x }}/>
        <span class="label">"Sound"</span>
      </button>
      <button class="ghost" on.click={postcard.save()}>
        <Icon name={icons.camera}/><span class="label">"Postcard"</span>
      </button>
      <button class="ghost" on.click={@open_sheet = :field_guide}>
        <Icon name={icons.book_open}/><span class="label">"Field guide"</span>
      </button>
      <button class="ghost" on.click={@open_sheet = :new_stack}>
        <Icon name={icons.mountain}/><span class="label">"New stack"</span>
      </button>
    </header>
    <Stage/>
    <YearSlider/>
    <Dock/>
    <Journal/>
    match @open_sheet {
      some(:field_guide) => <FieldGuide on.close={@open_sheet = none}/>
      some(:new_stack) => <NewStack on.close={@open_sheet = none}/>
      none => {}
    }
    <Tooltips/>
    <ToastList/>
  </main>
}

fn press_key(event: KeyEvent) {
  if event.key == "Escape" { return pointer.abandon() }
  action = @listener.press(event, commands.commands) else return
  if not event.repeat or action.repeats() { commands.run(action) }
}
