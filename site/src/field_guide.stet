// The dialog that explains the birds and the controls.
import widgets/dialog { Dialog }
import widgets/shortcuts
import ./commands
import ./journal/portrait { Portrait }
import ./rules/nests { Species }
import ./rules/perches { units_per_tile }
import ./words

table habits(species: Species) -> Str {
  :guillemot => "They crowd shoulder to shoulder on rock that runs for three tiles or more."
  :kittiwake => "They build on narrow perches, one or two tiles long."
  :puffin    => "They need soil, and burrow in any turf that nothing covers."
}

pub view FieldGuide(on.close) {
  <Dialog class="field-guide" aria-label="Field guide" on.close={on.close()}>
    <header>
      <h2>"Field guide"</h2>
      <button on.click={on.close()}>"Close"</button>
    </header>
    <p>
      "You shape the cliff, and the birds decide where to live. Build a little, call the next spring, and see who comes."
    </p>
    <ul class="species">
      for species in Species.all {
        <li>
          <Portrait species={species}/>
          <b>{words.plural(species)}</b>
          <p>"{habits(species)} A nest takes {species.nest_units.with_noun("unit", "units")}."</p>
        </li>
      }
    </ul>
    <div class="columns">
      <Rules/>
      <section>
        <h3>"Keys"</h3>
        <shortcuts.Sheet commands={commands.commands}/>
        <p class="muted">
          "On the cliff, the arrows move, Enter uses the tool, and Shift with an arrow does both."
        </p>
        <p class="muted">
          "On the Look back slider, the arrows step a year, Home goes to the earliest and End to Now."
        </p>
      </section>
    </div>
  </Dialog>
}

view Rules() {
  <section class="wide">
    <h3>"The cliff"</h3>
    <ul>
      <li>
        "Ledges and flat tops that lie side by side weather into one perch. Each tile gives {units_per_tile} units."
      </li>
      <li>
        "Every nest needs a clear approach. Birds come in from the sea and fly level or climb, through air, cracks and ledges. A red sign marks a perch that they can't reach."
      </li>
      <li>
        "The floor of a crack is a hollow, where chicks are safe from gales. Waves wash the two lowest rows."
      </li>
    </ul>
    <h3>"The colony"</h3>
    <ul>
      <li>"A returning pair keeps its old site for as long as that suits it."</li>
      <li>"A pair that's waiting offshore comes home if its old site is mended and free."</li>
      <li>
        "Newcomers take the fitting space nearest their own kind. Most are chicks that hatched here two years before."
      </li>
    </ul>
    <Families/>
    <Heirs/>
    <LookingBack/>
  </section>
}

view Families() {
  <h3>"Families and neighborhoods"</h3>
  <ul>
    <li>
      "Newcomers take turns after everyone else, and only the spaces nearest their kind are on offer. After any heirs, the chick whose family has a nest closest to one of those goes next, and takes it. A family with no nests measures from the parents' last one."
    </li>
    <li>
      "Ties go to the least distance from the parents' nest, then the higher space, the leftmost, and the parents that arrived first."
    </li>
    <li>
      "Strangers go after the chicks, or before all but the heirs while fewer than four families of their kind have nests. They take the highest space on offer, then the leftmost."
    </li>
    <li>
      "Two nests of a family are linked if they're at most three of their own widths apart, and three or more linked nests make a neighborhood. A spoiled site drops out at once."
    </li>
    <li>
      "Families, in the journal, lists the neighborhoods and outlines them on the cliff. Pick one to highlight it and follow its earliest pair. Where labels crowd, the smaller neighborhood's gives way, so zoom in to see more."
    </li>
    <li>
      "A family keeps its color for good. There are eight, and a new family gets one that no living family of its kind has, if any is left."
    </li>
  </ul>
}

view Heirs() {
  <h3>"Heirs"</h3>
  <ul>
    <li>
      "A returning chick is an heir if its parents have died, and their last site suits it and is free once the returning, waiting and displaced pairs have theirs. It never takes a site from a living pair."
    </li>
    <li>
      "Heirs go before the other newcomers of their kind, even strangers, and take that very site. The one whose parents arrived first goes first."
    </li>
    <li>
      "An heir is an ordinary chick once any of its site has been taken, or for as long as another space is nearer its kind."
    </li>
    <li>
      "A pair's story says if it took over its parents' site. While it's there, its card says for how many generations the site has been in the family."
    </li>
  </ul>
}

view LookingBack() {
  <h3>"Looking back"</h3>
  <ul>
    <li>
      "The Look back slider runs through the diary's years. Each shows the cliff as that spring found it and every pair at its nest, with that year's journal and postcard. A pair that you follow stays followed."
    </li>
    <li>
      "Looking back stops the years and changes nothing. You can watch and zoom, but building, Undo, Redo and new springs wait until you press Back to now."
    </li>
    <li>
      "You return to Now if your year leaves the diary, or at a reload or a new stack. An older save didn't keep its cliffs, so it offers only its newer springs."
    </li>
  </ul>
}
