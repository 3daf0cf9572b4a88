import json
import ./approach { Airways }
import ./colony { Colony }
import ./names { family_name }
import ./samples { golden_year_8 }
import ./saves { read_colony }
import ./stacks { Stack }

fn channels(color: FamilyColor) -> List<Int> {
  [1, 3, 5].map(at => color.css[at..at + 2].parse_digits(16) else panic("not a hex color"))
}

test "any two colors differ by over a third in red, green or blue" {
  for i, one in FamilyColor.all {
    for other in FamilyColor.all[..i] {
      expect [0, 1, 2].any(it => (channels(one)[it] - channels(other)[it]).abs() > 85)
    }
  }
}

// The other families of its species that were living in the spring when this one was founded.
fn elders_of(colony: Colony, founder: Pair) -> Set<Int> {
  living = colony.book.pairs.values().filter(
    pair => pair.species == founder.species
      and pair.first_year <= founder.first_year <= pair.last_year
  )
  Set.of(living.map(pair => pair.family).filter(family => family < founder.family))
}

fn expect_a_new_color(colony: Colony, founder: Pair) {
  elders = elders_of(colony, founder)
  if elders.size >= 8 { return }
  for family in elders {
    expect colony.colors[family] != colony.colors[founder.family]
  }
}

test "a family's color is its own if fewer than eight were living, and it lasts" {
  set_time_limit(2m)
  arch = Airways(Stack.arch.cliff())
  var crowds = Set<Int>()
  for seed in 0..6 {
    var colony = Colony(u32(seed))
    for _ in 0..70 {
      before = copy colony.colors
      colony.next_spring(arch)
      founders = colony.book.pairs.values().filter(pair => pair.parent is none)
      expect colony.colors.keys() == founders.map(pair => pair.family)
      for founder in founders {
        if founder.first_year < colony.year {
          expect colony.colors[founder.family] == before[founder.family]
        } else {
          expect_a_new_color(colony, founder)
          crowds.add(elders_of(colony, founder).size)
        }
      }
    }
  }

  expect crowds.has(7) and crowds.has(8)
}

test "an older save's Handa, Hirta and Canna get three colors, and keep them" {
  var colony = read_colony(golden_year_8) else panic("the save was refused")
  once_green =
    colony.colors.filter((family, _) => family_name(family) is "Handa" | "Hirta" | "Canna")
  expect Set.of(once_green.values()).size == 3
  for _, pair in colony.book.pairs {
    if pair.parent is none { expect_a_new_color(colony, pair) }
  }

  given = copy colony.colors
  colony.next_spring(Airways(Stack.arch.cliff()))
  reopened = read_colony(json.encode(colony)) else panic("the save was refused")
  expect given.all((family, color) => reopened.colors[family] == color)
}
