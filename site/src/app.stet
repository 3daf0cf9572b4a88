import icons { Icon }
import ./dock { Dock }
import ./journal/journal { Journal }
import ./new_stack { NewStack }
import ./pointer
import ./stage { Stage }

view Page() {
  var is_starting_over = false

  <main class="app light" on.keydown.escape={pointer.abandon()}>
    <header>
      <h1>"Ledges for Seabirds"</h1>
      <button class="ghost" on.click={@is_starting_over = true}>
        <Icon name={icons.mountain}/><span class="label">"New stack"</span>
      </button>
    </header>
    <Stage/>
    <Dock/>
    <Journal/>
    if @is_starting_over { <NewStack on.close={@is_starting_over = false}/> }
  </main>
}
