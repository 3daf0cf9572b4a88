// The dialog that explains the birds and the controls.
import widgets/dialog { Dialog }
import widgets/shortcuts
import ./commands
import ./journal/portrait { Portrait }
import ./rules/nests { Species }
import ./rules/perches { units_per_tile }
import ./words

table habits(species: Species) -> Str {
  :guillemot => "They crowd shoulder to shoulder on rock that runs for three tiles or more."
  :kittiwake => "They build on narrow perches, one or two tiles long."
  :puffin    => "They need soil, and burrow in any turf that nothing covers."
}

pub view FieldGuide(on.close) {
  <Dialog class="field-guide" aria-label="Field guide" on.close={on.close()}>
    <header>
      <h2>"Field guide"</h2>
      <button on.click={on.close()}>"Close"</button>
    </header>
    <p>
      "You shape the cliff, and the birds decide where to live. Build a little, call the next spring, and see who comes."
    </p>
    <ul class="species">
      for species in Species.all {
        <li>
          <Portrait species={species}/>
          <b>{words.plural(species)}</b>
          <p>"{habits(species)} A nest takes {species.nest_units.with_noun("unit", "units")}."</p>
        </li>
      }
    </ul>
    <div class="columns">
      <Rules/>
      <section>
        <h3>"Keys"</h3>
        <shortcuts.Sheet commands={commands.commands}/>
        <p class="muted">
          "On the cliff, the arrows move, Enter uses the tool, and Shift with an arrow does both."
        </p>
      </section>
    </div>
  </Dialog>
}

view Rules() {
  <section class="wide">
    <h3>"The cliff"</h3>
    <ul>
      <li>
        "Ledges and flat tops that lie side by side weather into one perch. Each tile gives {units_per_tile} units."
      </li>
      <li>
        "Every nest needs a clear approach. Birds come in from the sea and fly level or climb, through air, cracks and ledges. A red sign marks a perch that they can't reach."
      </li>
      <li>
        "The floor of a crack is a hollow, where chicks are safe from gales. Waves wash the two lowest rows."
      </li>
    </ul>
    <h3>"The colony"</h3>
    <ul>
      <li>"A returning pair keeps its old site for as long as that suits it."</li>
      <li>"A pair that's waiting offshore comes home if its old site is mended and free."</li>
      <li>
        "Newcomers take the fitting space nearest their own kind. Most are chicks that hatched here two years before."
      </li>
    </ul>
  </section>
}
