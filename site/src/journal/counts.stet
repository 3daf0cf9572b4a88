// How each species is doing on the cliff as it stands.
import ../game
import ../rules/nests { Species }
import ../words
import ./portrait { Portrait }

pub view Counts() {
  <ul class="counts">
    for species in Species.all { <Count species={species}/> }
  </ul>
}

view Count(species: Species) {
  live nesting = game.residents.count(it => it.nest.species == species)
  live room = game.colony.room(game.airways, species)
  live offshore = game.colony.offshore(game.airways, species)

  <li class="count-{species.name}">
    <Portrait species={species}/>
    <div>
      <h3>{words.plural(species)}</h3>
      <small>{words.needs(species)}</small>
      <p class="prospects">
        <span class="room" class.full={@room == 0}>
          if @room == 0 { "No room" } else { "Room for up to {@room}" }
        </span>
        if @offshore > 0 { <span class="offshore">"{@offshore} offshore"</span> }
      </p>
    </div>
    <strong class="nesting">"{@nesting}"</strong>
  </li>
}
