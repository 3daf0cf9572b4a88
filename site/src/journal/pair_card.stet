// The pair that's being followed, with its life and its family tree.
import icons { Icon }
import extra/tree_view
import extra/viewers/trees
import ../game
import ../rules/families { close_kin, cut_short }
import ../rules/names { family_name, pair_name }
import ../rules/pairs { Pair }
import ../watching
import ./portrait { Portrait }
import ./story

pub view PairCard(pair: Pair) {
  live resident = game.residents.first_where(it => it.id == pair.id)

  <article id="pair-card" class="pair">
    <Heading pair={pair}>
      <small class="line">"{family_name(pair.family)} family, generation {pair.generation}"</small>
    </Heading>
    <p class="situation">{story.status(game.colony, pair, @resident?.years)}</p>
    if @resident is some(resident)
        and story.heritage(game.colony.book, pair, resident.nest) is some(text) {
      <p class="heritage">{text}</p>
    }
    if game.neighborhoods.first_where(it => it.has(pair.id)) is some(theirs) {
      <p class="neighborhood">{story.neighborhood(theirs)}</p>
    }
    <p class="brood">{story.brood(pair)}</p>
    <p class="origin">
      if pair.parent is some(id) {
        "One of them hatched here, to "
        <button class="link" on.click={watching.follow(id)}>{pair_name(id)}</button>
        "."
      } else {
        "They came from {family_name(pair.family)} as strangers, and founded the family."
      }
    </p>
    <ol class="diary">
      for event in story.life_story(game.colony.book, pair, game.colony.year) key event.year {
        <li><b>"Year {event.year}"</b><p>{event.text}</p></li>
      }
    </ol>
    <h4>"Family tree"</h4>
    <FamilyTree pair={pair}/>
  </article>
}

// Even the pair's family may be yet to come, so this says nothing of it.
pub view AwaitedCard(pair: Pair) {
  <article class="pair">
    <Heading pair={pair}/>
    <p class="situation">"Not here yet."</p>
  </article>
}

view Heading(pair: Pair, children: view()) {
  <header id="pair-heading">
    <Portrait species={pair.species}/>
    <div>
      <h3>{pair_name(pair.id)}</h3>
      children()
    </div>
    <button
      class="ghost icon"
      aria-label="Back to all families"
      on.click={watching.stop_following()}
    >
      <Icon name={icons.x}/>
    </button>
  </header>
}

view FamilyTree(pair: Pair) {
  live row_id = "{pair.id}"
  live shown = close_kin(game.colony.book, pair)
  live has_more = cut_short(game.colony.book, @shown)

  // A tree remembers by id which rows were open. One that's cut short has an id of its own, so that
  // it's always closed.
  live outline = trees.from_records(
    @shown,
    kin => trees.Item {
      id: if @has_more.has(kin.id) { "{kin.id}+" } else { "{kin.id}" },
      label: pair_name(kin.id),
      detail: story.years(kin, game.colony.year),
      needs_children: @has_more.has(kin.id),
      starts_open: kin.generation <= pair.generation,
    },
    kin => kin.parent.map(id => "{id}"),
  )

  // A tree scrolls the page to its selection, which on a phone would pull the slider from under the
  // finger. So after a slide it has none, and the pair's row is only drawn as selected.
  live tree = tree_view.tree(
    @outline,
    selected: if watching.has_slid { none } else { @row_id },
    selects_branches: true,
    on.select: follow(value),
    on.load: go_on_from(value),
  )

  // Opening a row that's cut short moves on to that pair's tree. If it were left open, it would do
  // so again on the way back up.
  fn go_on_from(id: Str) {
    @tree.toggle(trees.find(@tree.shown, id) else panic("the row was just opened"))
    follow(id)
  }

  if @shown.first()?.parent is some(id) {
    <small class="earlier">
      "The top pair are offspring of "
      <button class="link" on.click={watching.follow(id)}>{pair_name(id)}</button>
      "."
    </small>
  }
  <tree_view.Rows class="family-tree" tree={@tree} label="Family tree">
    view row(it) {
      <tree_view.TreeRow tree={@tree} row={tree_view.Row { ..it, is_selected: it.id == @row_id }}>
        <tree_view.Label row={it}/>
      </tree_view.TreeRow>
    }
  </tree_view.Rows>
}

fn follow(id: Str) {
  watching.follow(id.cut('+').0.to_int() else panic("a row's id is a pair's"))
}
