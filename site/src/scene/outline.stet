// Weathering, as the eye sees it: a set of square tiles becomes a craggy outline.
import ../rules/cliff { Cliff, Place, every_place }
import ./geometry { Point, center_of, jitter, point, tile_size }

// The face is painted over the back wall, which shows in cracks and behind ledges.
pub type Layer = back_wall | face | soil

pub fn Layer.covers(self, cliff: Cliff, place: Place) -> Bool {
  // The lowest row goes on under the water.
  tile = cliff.at(if place.row == -1 { place.above() } else { place })
  match self {
    :back_wall => tile != :air and not (tile == :ledge and cliff.at(place.above()) == :air)
    :face => not tile.is_open
    :soil => tile == :turf
  }
}

// The sides of a tile in clockwise order, each with the step that leads out through it.
table Side | across: Int | up: Int {
  top      | 0           | 1
  right    | 1           | 0
  bottom   | 0           | -1
  left     | -1          | 0
}

fn Side.turned(self, quarters: Int) -> Side { Side.all[(Int(self) + quarters).floor_mod(4)] }
fn Side.outward(self) -> Point { point(F64(@across), F64(-@up)) }

fn Side.beyond(self, place: Place) -> Place {
  Place { column: place.column + @across, row: place.row + @up }
}

// A side of a covered tile, with nothing covered beyond it.
data Edge { place: Place, side: Side }

// Each closed loop goes clockwise round rock, or the other way round a hole in it.
pub fn outlines(cliff: Cliff, layer: Layer) -> List<List<Point>> {
  var loops = List<List<Point>>(), seen = Set<Edge>()
  for place in every_place() {
    if not layer.covers(cliff, place) { continue }
    for side in Side.all {
      first = Edge { place, side }
      if seen.has(first) or layer.covers(cliff, side.beyond(place)) { continue }
      edges = follow(cliff, layer, first)
      for edge in edges { seen.add(edge) }

      loops.push(roughen(cliff, layer, edges))
    }
  }

  loops
}

fn follow(cliff: Cliff, layer: Layer, first: Edge) -> List<Edge> {
  var edges: List<Edge> = [first]
  loop {
    next = next_edge(cliff, layer, edges[edges.size - 1])
    if next == first { return edges }
    edges.push(next)
  }
}

fn next_edge(cliff: Cliff, layer: Layer, edge: Edge) -> Edge {
  ahead = edge.side.turned(1).beyond(edge.place)
  if not layer.covers(cliff, ahead) { return Edge { place: edge.place, side: edge.side.turned(1) } }
  round_the_corner = edge.side.beyond(ahead)
  if layer.covers(cliff, round_the_corner) {
    return Edge { place: round_the_corner, side: edge.side.turned(-1) }
  }

  Edge { place: ahead, side: edge.side }
}

fn roughen(cliff: Cliff, layer: Layer, edges: [Edge]) -> List<Point> {
  var points = List<Point>()
  for i, edge in edges {
    start = corner_cut(edge.side, edges[(i - 1).floor_mod(edges.size)].side)
    end = 1.0 - corner_cut(edge.side, edges[(i + 1) % edges.size].side)
    for step, share in [0.0, 0.42, 0.55, 1.0] {
      along = edge.side.turned(1).outward() * ((start + (end - start) * share - 0.5) * tile_size)
      out = edge.side.outward() * (tile_size / 2.0 + bulge(cliff, layer, edge, step / 2))
      points.push(center_of(edge.place) + along + out)
    }
  }

  points
}

// The share of an edge that's worn away where it meets the next. Ceilings wear most, into arches.
fn corner_cut(side: Side, other: Side) -> F64 {
  if side != other and (side == :bottom or other == :bottom) { 0.34 } else { 0.07 }
}

// How far one half of an edge stands out. Floors stay level, since birds stand on them.
fn bulge(cliff: Cliff, layer: Layer, edge: Edge, half: Int) -> F64 {
  inset = if layer == :back_wall { 4.0 } else { 0.0 }
  if edge.side == :top { return -inset }
  roughness = 3.6 * jitter(edge.place.column, edge.place.row * 2 + half, Int(edge.side))
  is_crack_wall = layer == :face and cliff.at(edge.side.beyond(edge.place)) == :crack
  roughness - inset + (if is_crack_wall { 7.0 } else { 1.5 })
}

test "a ring of rock has an outer outline and an inner one" {
  expect outlines(Cliff.from_picture("###\n#:#\n###"), :face).size == 2
  expect outlines(Cliff.from_picture("###\n#:#\n###"), :back_wall).size == 1
  expect outlines(Cliff(), :face).is_empty()
}
