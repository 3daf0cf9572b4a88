// The families that are living on the stack.
import fields
import extra/data_table { column }
import ../game
import ../rules/families { living_families }
import ../rules/family_colors { FamilyColor }
import ../rules/names { family_name }
import ../watching

data Row { name: Text, bird: Text, nests: Int, founder: Int, color: FamilyColor }

pub Row is fields.Fields

pub view FamilyList() {
  live rows = living_families(game.colony, game.airways).map(family => Row {
    name: family_name(family.number),
    bird: family.species.name,
    nests: family.nests,
    founder: family.founder,
    color: game.colony.colors[family.number],
  })

  live columns = [
    column("name", "Family", width: 128),
    column("bird", "Bird", width: 96),
    column("nests", "Nests", width: 88, numeric: true),
  ]
  live table =
    data_table.table(@rows, row => row.name, @columns, default_sort: "-nests", is_paged: false)

  <h3>"All families"</h3>
  <p class="muted">
    "Each family's color is marked under its nests. Pick a family here, or watch any bird on the cliff."
  </p>
  <data_table.Table
    class="families"
    table={@table}
    label="Families"
    cards={false}
    empty="No family has settled yet."
  >
    view cell(row, field) {
      if field == "name" {
        <button class="link" on.click={watching.follow(row.founder)}>
          <span class="swatch" style.background-color={row.color.css}></span>{row.name}
        </button>
      } else {
        "{@table.cell_text(row, field)}"
      }
    }
  </data_table.Table>
}
