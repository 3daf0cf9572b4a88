// One drag of a building tool. It works on a copy of the cliff, so it can be abandoned.
import ./cliff { Cliff, Place, Tile }

pub type Stroke { pub readonly cliff: Cliff, tile: Tile, reached: Place }

pub fn Stroke.new(take cliff: Cliff, tile: Tile, start: Place) -> Stroke {
  cliff.lay(start, tile)
  Stroke { cliff, tile, reached: start }
}

// Where the stroke goes if the pointer is here. A ledge stays level, however unsteady the hand.
pub fn Stroke.aim(self, pointed: Place) -> Place {
  if @tile == :ledge { Place { ..pointed, row: @reached.row } } else { pointed }
}

// A quick drag skips tiles, so this fills them in. It never steps diagonally, because tiles that
// meet only at a corner don't hold each other up or let a bird through.
pub fn Stroke.extend(edit self, pointed: Place) {
  goal = @aim(pointed)
  (across, up) = (goal.column - @reached.column, goal.row - @reached.row)
  while @reached != goal {
    (columns_left, rows_left) =
      ((goal.column - @reached.column).abs(), (goal.row - @reached.row).abs())
    if columns_left > 0 and columns_left * up.abs() >= rows_left * across.abs() {
      @reached.column += across.clamp(-1, 1)
    } else {
      @reached.row += up.clamp(-1, 1)
    }

    @cliff.lay(@reached, @tile)
  }
}

fn dragged(picture: Str, tile: Tile, from: (Int, Int), to: (Int, Int)) -> Cliff {
  var stroke = Stroke(Cliff.from_picture(picture), tile, Place { column: from.0, row: from.1 })
  stroke.extend(Place { column: to.0, row: to.1 })
  stroke.cliff
}

test "a quick drag leaves no gaps" {
  expect dragged("###\n###\n###", :crack, (0, 0), (2, 2)) == Cliff.from_picture("##:\n#::\n::#")
  expect dragged("", :rock, (1, 0), (1, 2)) == Cliff.from_picture(".#\n.#\n.#")
}

test "a ledge stays on the row where it began" {
  expect dragged("###\n###", :ledge, (2, 1), (-5, 0)) == Cliff.from_picture("___\n###")
}
