// The tree of a pair's close kin, through which its whole family can be walked.
import extra/tree_view
import extra/viewers/trees
import ../game
import ../rules/families { close_kin, with_hidden_offspring }
import ../rules/names { pair_name }
import ../rules/pairs { Pair }
import ../watching
import ./story
import ./tree_scrolling

// A row leads on if its pair's offspring are too deep for this tree.
data RowId { pair: Int, leads_on: Bool = false }

// A tree remembers which rows were open by this text. A row that leads on has to be closed, so it
// mustn't share its text with the same pair's row in another tree.
fn RowId.to_text(self) -> Text {
  if @leads_on { "{@pair}+" } else { "{@pair}" }
}

fn RowId.from_text(text: Str) -> RowId {
  (pair, mark) = text.cut('+')
  RowId { pair: pair.to_int() else panic("a row's id is a pair's"), leads_on: mark is not none }
}

pub view FamilyTree(pair: Pair) {
  live own_row = RowId { pair: pair.id }.to_text()
  live shown = close_kin(game.colony.book, pair)
  live leading_on = with_hidden_offspring(game.colony.book, @shown)

  live outline = trees.from_records(
    @shown,
    kin => trees.Item {
      id: RowId { pair: kin.id, leads_on: @leading_on.has(kin.id) }.to_text(),
      label: pair_name(kin.id),
      detail: story.years(kin, game.colony.year),
      needs_children: @leading_on.has(kin.id),
      starts_open: kin.generation <= pair.generation,
    },
    kin => kin.parent.map(id => RowId { pair: id }.to_text()),
  )

  // A tree always scrolls to its selection. So to stay put it has none, and the pair's row is only
  // drawn as selected.
  live tree = tree_view.tree(
    @outline,
    selected: if tree_scrolling.is_paused { none } else { @own_row },
    selects_branches: true,
    on.select: follow(value),
    on.load: go_on_from(value),
  )

  // Opening a row that leads on moves to that pair's tree. If it were left open, it would do so
  // again on the way back up.
  fn go_on_from(row_id: Str) {
    @tree.toggle(trees.find(@tree.shown, row_id) else panic("the row was just opened"))
    follow(row_id)
  }

  if @shown.first()?.parent is some(id) {
    <small class="earlier">
      "The top pair are offspring of "
      <button class="link" on.click={watching.follow(id)}>{pair_name(id)}</button>
      "."
    </small>
  }
  <tree_view.Rows class="family-tree" tree={@tree} label="Family tree">
    view row(it) {
      <tree_view.TreeRow tree={@tree} row={tree_view.Row { ..it, is_selected: it.id == @own_row }}>
        <tree_view.Label row={it}/>
      </tree_view.TreeRow>
    }
  </tree_view.Rows>
}

fn follow(row_id: Str) { watching.follow(RowId.from_text(row_id).pair) }
