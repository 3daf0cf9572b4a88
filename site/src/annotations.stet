// What the stage says and marks, given where the cursor is and who is being followed.
import ./game
import ./game/building
import ./pointer
import ./rules/cliff { Place }
import ./rules/names { family_name, full_name }
import ./rules/nests { place_flaw }
import ./rules/pairs { Pair }
import ./rules/perches { all_perches, perch_at }
import ./scene/districts { District, border_round }
import ./scene/geometry { center_of, place_under }
import ./scene/guides { Guides }
import ./scene/kinship { Band, Kinship }
import ./scene/route { Route }
import ./watching
import ./words

live aimed_at = pointer.cursor.map(at => building.aim(place_under(at)))

live spotted = if building.tool == :watch and pointer.cursor is some(at) {
  watching.resident_at(at)
} else {
  none
}

live perch = if @spotted is none and @aimed_at is some(place) {
  perch_at(game.cliff, place)
} else {
  none
}

pub live caption = if @spotted is some(it) {
  pair = game.colony.book.pairs[it.id]
  "{full_name(pair)}, {pair.species.name}s, at this site since year {game.colony.year + 1 - it.years}."
} else {
  @perch.map(it => words.describe_perch(game.airways, it, game.residents)) else building.tool.hint
}

live walled_in =
  all_perches(game.cliff).filter(it => place_flaw(game.airways, it.first_place()) == :no_approach)

pub live guides = Guides {
  cursor: if @spotted is none { @aimed_at } else { none },
  target: if @aimed_at is some(place) { building.target(place) } else { none },
  spotted: @spotted?.nest,
  perch: @perch,
  approach: if @perch is not none and @aimed_at is some(place) { approach_to(place) } else { none },
  walled_in: @walled_in,
}

fn approach_to(place: Place) -> Route? { Route.to(game.airways, place, center_of(place), 0.5) }

pub live kinship = if watching.section == :families {
  kinship_of(watching.followed)
} else {
  Kinship {}
}

// Every neighborhood is marked. With nobody followed, so is every nest.
fn kinship_of(followed: Pair?) -> Kinship {
  districts = game.neighborhoods.map(it => District {
    name: family_name(it.earliest().family),
    color: game.colony.colors[it.earliest().family],
    border: border_round(it.members.map(member => member.nest)),
    is_highlighted: followed is some(pair) and it.has(pair.id),
  })

  var marks = Kinship { districts }
  for resident in game.residents {
    pair = game.colony.book.pairs[resident.id]
    if followed is none or followed?.family == pair.family {
      marks.bands.push(Band { nest: resident.nest, color: game.colony.colors[pair.family] })
    }

    subject = followed else continue
    if pair.id == subject.id { marks.followed = resident.nest }
    if pair.parent == subject.id or subject.parent == pair.id {
      marks.relatives.push(resident.nest)
    }
  }

  marks
}
