// The stacks that someone can start from.
import ./cliff { Cliff }

pub table Stack | title: Str          | blurb: Str                                        | picture: Str {
  arch          | "The Great Arch"    | "A little of everything, with a gully up the middle." | arch_picture
  sisters       | "The Three Sisters" | "Bare pillars, waiting for their ledges."         | sisters_picture
  skerry        | "A low skerry"      | "Hardly more than a rock. Build it all yourself." | skerry_picture
}

pub fn Stack.cliff(self) -> Cliff { Cliff.from_picture(@picture) }

const arch_picture = `
  ........"""""...............
  ......""#####""""...........
  ......###########...........
  ....._####_:######_.........
  ......#####:_#####..........
  .....######:######..........
  ...._______:######__........
  .....######:#::::#.....""...
  .....######::::::##...####..
  ...._#####_:#######...####_.
  ....#######:########..####..
  ..._____###:###_____..####..
  ...######.....######..####..
  ...######......#####..####..
  ..######.......#####..#####.
  ..######.......#####..#####.
  `

const sisters_picture = `
  ............###.............
  ............###.............
  ...........####.............
  ...........#####............
  ...........#####............
  ....##.....#####............
  ....###....#####............
  ....###....#####............
  ...####....######....###....
  ...####....######....###....
  ...####...#######....####...
  ...#####..#######....####...
  ...#####..#######...#####...
  ..######..########..#####...
  ..######..########..######..
  `

const skerry_picture = `
  ...........######...........
  .........#########..........
  `
