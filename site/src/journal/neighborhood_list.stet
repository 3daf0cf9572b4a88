// The neighborhoods that are on the cliff.
import fields
import extra/data_table { column }
import ../game
import ../rules/family_colors { FamilyColor }
import ../rules/names { family_name, pair_name }
import ../watching

data Row { family: Text, bird: Text, nests: Int, pair: Text, pair_id: Int, color: FamilyColor }

pub Row is fields.Fields

pub view NeighborhoodList() {
  live rows = game.neighborhoods.map(it => Row {
    family: family_name(it.earliest().family),
    bird: it.earliest().nest.species.name,
    nests: it.members.size,
    pair: pair_name(it.earliest().id),
    pair_id: it.earliest().id,
    color: game.colony.colors[it.earliest().family],
  })

  live columns = [
    column("family", "Family", sortable: false, width: 96),
    column("bird", "Bird", sortable: false, width: 62),
    column("nests", "Nests", sortable: false, width: 48, numeric: true),
    column("pair", "Earliest pair", sortable: false, width: 108),
  ]
  live table = data_table.table(@rows, row => "{row.pair_id}", @columns, is_paged: false)

  <h3>"Neighborhoods"</h3>
  <data_table.Table
    class="neighborhoods"
    table={@table}
    label="Neighborhoods"
    cards={false}
    empty="No family has three nests close together."
  >
    view cell(row, field) {
      if field == "family" {
        <button
          class="link"
          aria-label="{row.family} neighborhood of {row.pair}"
          on.click={watching.follow(row.pair_id)}
        >
          <span class="swatch" style.background-color={row.color.css}></span>{row.family}
        </button>
      } else {
        "{@table.cell_text(row, field)}"
      }
    }
  </data_table.Table>
}
