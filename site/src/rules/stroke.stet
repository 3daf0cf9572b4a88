// One drag of a building tool. It works on a copy of the cliff, so it can be abandoned.
// It follows the pointer anywhere, but the tool works only on the places that are in view.
import ./cliff { Cliff, Place, Tile, every_place }

pub type Stroke { pub readonly cliff: Cliff, tile: Tile, reached: Place }

pub fn Stroke.new(take cliff: Cliff, tile: Tile, start: Place, in_view: [Place]) -> Stroke {
  claim before Cliff.lay(place: worked) { in_view.has(worked) }

  if in_view.has(start) { cliff.lay(start, tile) }
  Stroke { cliff, tile, reached: start }
}

// Where the stroke goes if the pointer is here. A ledge stays level, however unsteady the hand.
pub fn Stroke.aim(self, pointed: Place) -> Place {
  if @tile == :ledge { Place { ..pointed, row: @reached.row } } else { pointed }
}

// A quick drag skips tiles, so this fills them in. It never steps diagonally, because tiles that
// meet only at a corner don't hold each other up or let a bird through.
pub fn Stroke.extend(edit self, pointed: Place, in_view: [Place]) {
  claim before Cliff.lay(place: worked) { in_view.has(worked) }

  goal = @aim(pointed)
  (across, up) = (goal.column - @reached.column, goal.row - @reached.row)
  while @reached != goal {
    (columns_left, rows_left) =
      ((goal.column - @reached.column).abs(), (goal.row - @reached.row).abs())
    if columns_left > 0 and columns_left * up.abs() >= rows_left * across.abs() {
      @reached.column += across.clamp(-1, 1)
    } else {
      @reached.row += up.clamp(-1, 1)
    }

    if in_view.has(@reached) { @cliff.lay(@reached, @tile) }
  }
}

fn dragged(
  picture: Str,
  tile: Tile,
  from: (Int, Int),
  to: (Int, Int),
  lowest_row_in_view: Int = 0,
) -> Cliff {
  in_view = every_place().filter(place => place.row >= lowest_row_in_view)
  var stroke =
    Stroke(Cliff.from_picture(picture), tile, Place { column: from.0, row: from.1 }, in_view)
  stroke.extend(Place { column: to.0, row: to.1 }, in_view)
  stroke.cliff
}

test "a quick drag leaves no gaps" {
  expect dragged("###\n###\n###", :crack, (0, 0), (2, 2)) == Cliff.from_picture("##:\n#::\n::#")
  expect dragged("", :rock, (1, 0), (1, 2)) == Cliff.from_picture(".#\n.#\n.#")
}

test "a ledge stays on the row where it began" {
  expect dragged("###\n###", :ledge, (2, 1), (-5, 0)) == Cliff.from_picture("___\n###")
}

test "rock that drops or is undercut falls, in view or not" {
  expect dragged("", :rock, (0, 5), (1, 5), lowest_row_in_view: 5) == Cliff.from_picture("##")
  expect dragged("###\n#.#\n#.#\n#", :air, (1, 3), (1, 3), lowest_row_in_view: 3)
    == Cliff.from_picture("#\n#\n#\n#")
}
